// What `plan` makes and buys, in cases that are written out in full.
import server/scenarios { CommandResult, run_command, write_file }
import /src/main { with_tool }
import ./fixtures { PlanInput, expect_plan, lines, run_plan_on, ten_leaves, two_favorites, widened }

test "a plan moves on to a new lot when the old one runs out" with scenarios {
  input = PlanInput {
    stock: "name,malt,smoke\nAssam Old Lot,8,0\nAssam New Lot,8,0\nLapsang,0,9\n",
    favorites: "name,malt\nOld Breakfast,8\nNot Ordered,4\n",
    on_hand: "Name,Grams\n assam new lot ,612.5\n,\nASSAM OLD LOT,600\nLapsang,50\n",
    orders: "name,batches\nold breakfast,10\n",
  }

  expect_plan(input, [
    "Old Breakfast: 6 of 10 batches",
    "  100.0%  100.00 g  Assam Old Lot",
    "  Brew 1.00 times the usual amount of leaf.",
    "  Mismatch: 0.0%",
    "  Too weak: nothing",
    "  Too strong: nothing",
    "",
    "Old Breakfast: 4 of 10 batches",
    "  100.0%  100.00 g  Assam New Lot",
    "  Brew 1.00 times the usual amount of leaf.",
    "  Mismatch: 0.0%",
    "  Too weak: nothing",
    "  Too strong: nothing",
    "",
    "Leaf used:",
    "  Assam Old Lot: 600.00 g, 0.00 g left",
    "  Assam New Lot: 400.00 g, 212.50 g left",
    "To buy: nothing",
  ])
}

test "a plan finds new recipes as leaves run short, and says what to buy" with scenarios {
  input = PlanInput {
    stock: ten_leaves,
    favorites: two_favorites,
    on_hand: lines([
      "name,grams",
      "Assam,2000",
      "Ceylon,1500",
      "Darjeeling,900",
      "Keemun,400",
      "Lapsang Souchong,400",
      "Yunnan Gold,1000",
      "Da Hong Pao,500",
      "Jasmine Pearl,60",
    ]),
    orders: "name,batches\nStation Hotel Afternoon,4\nOld Caravan,6\n",
    options: "--kinds 3 --batch 250",
  }

  expect_plan(input, [
    "Station Hotel Afternoon: 2 of 4 batches",
    "  53.6%  134.07 g  Ceylon",
    "  35.3%   88.26 g  Darjeeling",
    "  11.1%   27.67 g  Jasmine Pearl",
    "  Brew 1.06 times the usual amount of leaf.",
    "  Mismatch: 34.8%",
    "  Too weak:",
    "    citrus  3.59  wanted 6.00",
    "    malt    2.08  wanted 3.00",
    "    floral  3.49  wanted 4.00",
    "  Too strong:",
    "    brisk  6.53  wanted 4.50",
    "    grass  1.10  wanted 0.00",
    "",
    "Station Hotel Afternoon: 2 of 4 batches",
    "  54.5%  136.20 g  Ceylon",
    "  40.3%  100.80 g  Darjeeling",
    "   5.2%   13.00 g  Yunnan Gold",
    "  Brew 1.02 times the usual amount of leaf.",
    "  Mismatch: 35.6%",
    "  Too weak:",
    "    citrus  3.60  wanted 6.00",
    "    floral  2.66  wanted 4.00",
    "    malt    2.39  wanted 3.00",
    "  Too strong:",
    "    brisk  6.60  wanted 4.50",
    "    grass  0.82  wanted 0.00",
    "",
    "Old Caravan: 3 of 6 batches",
    "  52.9%  132.38 g  Keemun",
    "  31.5%   78.68 g  Lapsang Souchong",
    "  15.6%   38.94 g  Assam",
    "  Brew 1.03 times the usual amount of leaf.",
    "  Mismatch: 19.1%",
    "  Too weak:",
    "    toast  2.23  wanted 3.00",
    "    honey  2.29  wanted 3.00",
    "    malt   4.45  wanted 5.00",
    "  Too strong:",
    "    cocoa     3.93  wanted 3.00",
    "    floral    1.64  wanted 1.00",
    "    muscatel  0.55  wanted 0.00",
    "",
    "Old Caravan: 1 of 6 batches",
    "  46.7%  116.86 g  Lapsang Souchong",
    "  31.4%   78.47 g  Yunnan Gold",
    "  21.9%   54.67 g  Assam",
    "  Brew 1.01 times the usual amount of leaf.",
    "  Mismatch: 17.6%",
    "  Too weak:",
    "    toast   1.96  wanted 3.00",
    "    cocoa   2.19  wanted 3.00",
    "    floral  0.32  wanted 1.00",
    "  Too strong: nothing",
    "",
    "Old Caravan: 2 of 6 batches not made",
    "  What's left gives a mismatch of 41.8%.",
    "",
    "Old Caravan: 2 of 6 batches after buying",
    "  52.9%  132.38 g  Keemun",
    "  31.5%   78.68 g  Lapsang Souchong",
    "  15.6%   38.94 g  Assam",
    "  Brew 1.03 times the usual amount of leaf.",
    "  Mismatch: 19.1%",
    "  Too weak:",
    "    toast  2.23  wanted 3.00",
    "    honey  2.29  wanted 3.00",
    "    malt   4.45  wanted 5.00",
    "  Too strong:",
    "    cocoa     3.93  wanted 3.00",
    "    floral    1.64  wanted 1.00",
    "    muscatel  0.55  wanted 0.00",
    "",
    "Leaf used:",
    "  Assam: 171.49 g, 1828.51 g left",
    "  Ceylon: 540.54 g, 959.46 g left",
    "  Darjeeling: 378.12 g, 521.88 g left",
    "  Keemun: 397.14 g, 2.86 g left",
    "  Lapsang Souchong: 352.90 g, 47.10 g left",
    "  Yunnan Gold: 104.47 g, 895.53 g left",
    "  Jasmine Pearl: 55.34 g, 4.66 g left",
    "To buy:",
    "  Keemun: 261.90 g",
    "  Lapsang Souchong: 110.26 g",
  ])
}

test "a plan sets a leaf aside for one order only" with scenarios {
  input = PlanInput {
    stock: "name,malt,smoke\nAssam,8,0\nLapsang,0,8\n",
    favorites: "name,malt,smoke\nOld Breakfast,8,0\nOld Caravan,2,6\nOld Smoke,0,8\n",
    on_hand: "name,grams\nAssam,260\nLapsang,1000\n",
    orders: "name,batches\nOld Breakfast,5\nOld Caravan,4\nOld Smoke,1\n",
    options: "--limit 25",
  }

  expect_plan(input, [
    "Old Breakfast: 2 of 5 batches",
    "  100.0%  100.00 g  Assam",
    "  Brew 1.00 times the usual amount of leaf.",
    "  Mismatch: 0.0%",
    "  Too weak: nothing",
    "  Too strong: nothing",
    "",
    "Old Breakfast: 3 of 5 batches not made",
    "  What's left gives no recipe.",
    "",
    "Old Breakfast: 3 of 5 batches after buying",
    "  100.0%  100.00 g  Assam",
    "  Brew 1.00 times the usual amount of leaf.",
    "  Mismatch: 0.0%",
    "  Too weak: nothing",
    "  Too strong: nothing",
    "",
    "Old Caravan: 2 of 4 batches",
    "  75.0%  75.00 g  Lapsang",
    "  25.0%  25.00 g  Assam",
    "  Brew 1.00 times the usual amount of leaf.",
    "  Mismatch: 0.0%",
    "  Too weak: nothing",
    "  Too strong: nothing",
    "",
    "Old Caravan: 2 of 4 batches not made",
    "  What's left gives a mismatch of 31.6%.",
    "",
    "Old Caravan: 2 of 4 batches after buying",
    "  75.0%  75.00 g  Lapsang",
    "  25.0%  25.00 g  Assam",
    "  Brew 1.00 times the usual amount of leaf.",
    "  Mismatch: 0.0%",
    "  Too weak: nothing",
    "  Too strong: nothing",
    "",
    "Old Smoke: 1 of 1 batches",
    "  100.0%  100.00 g  Lapsang",
    "  Brew 1.00 times the usual amount of leaf.",
    "  Mismatch: 0.0%",
    "  Too weak: nothing",
    "  Too strong: nothing",
    "",
    "Leaf used:",
    "  Assam: 250.00 g, 10.00 g left",
    "  Lapsang: 250.00 g, 750.00 g left",
    "To buy:",
    "  Assam: 340.00 g",
  ])
}

test "a leaf that's just short is set aside whole, and the rest of it is bought" with scenarios {
  input = PlanInput {
    stock: "name,malt,smoke\nAssam,8,\nLapsang,,8\n",
    favorites: "name,malt,smoke\nOld Caravan,6,2\n",
    on_hand: "name,grams\nAssam,70\nLapsang,1000\n",
    orders: "name,batches\nOld Caravan,1\n",
    options: "--round 5",
  }

  expect_plan(input, [
    "Old Caravan: 1 of 1 batches not made",
    "  What's left gives a mismatch of 94.9%.",
    "",
    "Old Caravan: 1 of 1 batches after buying",
    "  75.0%  75.00 g  Assam",
    "  25.0%  25.00 g  Lapsang",
    "  Brew 1.00 times the usual amount of leaf.",
    "  Mismatch: 0.0%",
    "  Too weak: nothing",
    "  Too strong: nothing",
    "",
    "Leaf used: nothing",
    "To buy:",
    "  Assam: 5.00 g",
  ])
}

test "ties go to the earlier row, both in what's made and in what's bought" with scenarios {
  input = PlanInput {
    stock: "name,malt,smoke\nAssam A,8,\nLapsang A,,8\nAssam B,8,\nLapsang B,,8\nAssam C,8,\nAssam D,8,\n",
    favorites: "name,malt,smoke\nOld Caravan,6,2\nOld Smoke,2,6\n",
    on_hand: "name,grams\nAssam D,80\nAssam C,160\nAssam B,74.99\nLapsang B,200\n",
    orders: "name,batches\nOld Caravan,4\nOld Smoke,1\n",
  }

  expect_plan(input, [
    "Old Caravan: 2 of 4 batches",
    "  75.0%  75.00 g  Assam C",
    "  25.0%  25.00 g  Lapsang B",
    "  Brew 1.00 times the usual amount of leaf.",
    "  Mismatch: 0.0%",
    "  Too weak: nothing",
    "  Too strong: nothing",
    "",
    "Old Caravan: 1 of 4 batches",
    "  75.0%  75.00 g  Assam D",
    "  25.0%  25.00 g  Lapsang B",
    "  Brew 1.00 times the usual amount of leaf.",
    "  Mismatch: 0.0%",
    "  Too weak: nothing",
    "  Too strong: nothing",
    "",
    "Old Caravan: 1 of 4 batches not made",
    "  What's left gives a mismatch of 94.9%.",
    "",
    "Old Caravan: 1 of 4 batches after buying",
    "  75.0%  75.00 g  Assam A",
    "  25.0%  25.00 g  Lapsang A",
    "  Brew 1.00 times the usual amount of leaf.",
    "  Mismatch: 0.0%",
    "  Too weak: nothing",
    "  Too strong: nothing",
    "",
    "Old Smoke: 1 of 1 batches",
    "  75.0%  75.00 g  Lapsang B",
    "  25.0%  25.00 g  Assam B",
    "  Brew 1.00 times the usual amount of leaf.",
    "  Mismatch: 0.0%",
    "  Too weak: nothing",
    "  Too strong: nothing",
    "",
    "Leaf used:",
    "  Assam B: 25.00 g, 49.99 g left",
    "  Lapsang B: 150.00 g, 50.00 g left",
    "  Assam C: 150.00 g, 10.00 g left",
    "  Assam D: 75.00 g, 5.00 g left",
    "To buy:",
    "  Assam A: 75.00 g",
    "  Lapsang A: 25.00 g",
  ])
}

test "a plan passes over faint leaves, and buys nothing for a recipe that's over the limit"
    with scenarios {
  input = PlanInput {
    stock: lines([
      "name,malt,smoke,floral,citrus",
      "Assam,8,0.5,0,0",
      "Silver Needle,0,0,2,0",
      "Jasmine,0,0,9,0",
      "Ceylon,2,0,0,8",
    ]),
    favorites: lines([
      "name,malt,floral,citrus",
      "Old Breakfast,8,0,0",
      "Old Jasmine,0,9,0",
      "Old White,0,3,0",
      "Old Lemon,0,0,8",
      "Nothing,0,0,0",
    ]),
    on_hand: "name,grams\nAssam,100\nSilver Needle,299.99\nJasmine,\nCeylon,500\n",
    orders: "name,batches\nOld Breakfast,1\nOld Jasmine,2\nOld White,2\nOld Lemon,1\nNothing,3\n",
    options: "--limit 6.2",
  }

  expect_plan(input, [
    "Old Breakfast: 1 of 1 batches",
    "  100.0%  100.00 g  Assam",
    "  Brew 0.996 times the usual amount of leaf.",
    "  Mismatch: 6.2%",
    "  Too weak: nothing",
    "  Too strong: nothing",
    "",
    "Old Jasmine: 2 of 2 batches not made",
    "  What's left gives no recipe.",
    "",
    "Old Jasmine: 2 of 2 batches after buying",
    "  100.0%  100.00 g  Jasmine",
    "  Brew 1.00 times the usual amount of leaf.",
    "  Mismatch: 0.0%",
    "  Too weak: nothing",
    "  Too strong: nothing",
    "",
    "Old White: 2 of 2 batches",
    "  100.0%  100.00 g  Silver Needle",
    "  Brew 1.50 times the usual amount of leaf.",
    "  Mismatch: 0.0%",
    "  Too weak: nothing",
    "  Too strong: nothing",
    "",
    "Old Lemon: 1 of 1 batches not made",
    "  What's left gives a mismatch of 24.3%.",
    "  The whole stock's recipe has a mismatch of 24.3%, though a closer blend may exist.",
    "",
    "Nothing: 3 of 3 batches not made",
    "  What's left gives no recipe.",
    "  The whole stock gives no recipe within the limit.",
    "",
    "Leaf used:",
    "  Assam: 100.00 g, 0.00 g left",
    "  Silver Needle: 200.00 g, 99.99 g left",
    "To buy:",
    "  Jasmine: 200.00 g",
  ])
}

test "with nothing on hand, a plan buys everything" with scenarios {
  input = PlanInput {
    stock: "name,malt,smoke\nAssam,8,0\nLapsang,0,8\n",
    favorites: "name,malt,smoke\nOld Breakfast,8,0\nOld Caravan,2,6\n",
    on_hand: "name,grams\n",
    orders: "name,batches\nOld Caravan,10000\n",
    options: "--batch 1000",
  }

  expect_plan(input, [
    "Old Caravan: 10000 of 10000 batches not made",
    "  What's left gives no recipe.",
    "",
    "Old Caravan: 10000 of 10000 batches after buying",
    "  75.0%  750.00 g  Lapsang",
    "  25.0%  250.00 g  Assam",
    "  Brew 1.00 times the usual amount of leaf.",
    "  Mismatch: 0.0%",
    "  Too weak: nothing",
    "  Too strong: nothing",
    "",
    "Leaf used: nothing",
    "To buy:",
    "  Assam: 2500000.00 g",
    "  Lapsang: 7500000.00 g",
  ])
}

test "a plan shows the recipe that it has me buy leaf for" with scenarios {
  input = PlanInput {
    stock: ten_leaves,
    favorites: two_favorites,
    on_hand: "name,grams\nAssam,1000\nLapsang Souchong,400\nYunnan Gold,200\nDa Hong Pao,400\n",
    orders: "name,batches\nOld Caravan,5\n",
    options: "-k 3 -b 250 --round 5",
  }

  expect_plan(input, [
    "Old Caravan: 2 of 5 batches",
    "  46.0%  115.00 g  Lapsang Souchong",
    "  32.0%   80.00 g  Yunnan Gold",
    "  22.0%   55.00 g  Assam",
    "  Brew 1.01 times the usual amount of leaf.",
    "  Mismatch: 17.7%",
    "  Too weak:",
    "    toast   1.94  wanted 3.00",
    "    cocoa   2.20  wanted 3.00",
    "    floral  0.32  wanted 1.00",
    "  Too strong: nothing",
    "",
    "Old Caravan: 1 of 5 batches",
    "  44.0%  110.00 g  Lapsang Souchong",
    "  36.0%   90.00 g  Assam",
    "  20.0%   50.00 g  Da Hong Pao",
    "  Brew 1.03 times the usual amount of leaf.",
    "  Mismatch: 22.9%",
    "  Too weak:",
    "    honey  1.81  wanted 3.00",
    "    cocoa  1.81  wanted 3.00",
    "  Too strong:",
    "    brisk  4.36  wanted 3.50",
    "",
    "Old Caravan: 2 of 5 batches not made",
    "  What's left gives a mismatch of 44.4%.",
    "",
    "Old Caravan: 2 of 5 batches after buying",
    "  52.0%  130.00 g  Keemun",
    "  32.0%   80.00 g  Lapsang Souchong",
    "  16.0%   40.00 g  Assam",
    "  Brew 1.03 times the usual amount of leaf.",
    "  Mismatch: 18.8%",
    "  Too weak:",
    "    toast  2.23  wanted 3.00",
    "    honey  2.27  wanted 3.00",
    "    malt   4.47  wanted 5.00",
    "  Too strong:",
    "    cocoa     3.89  wanted 3.00",
    "    floral    1.61  wanted 1.00",
    "    muscatel  0.54  wanted 0.00",
    "",
    "Leaf used:",
    "  Assam: 200.00 g, 800.00 g left",
    "  Lapsang Souchong: 340.00 g, 60.00 g left",
    "  Yunnan Gold: 160.00 g, 40.00 g left",
    "  Da Hong Pao: 50.00 g, 350.00 g left",
    "To buy:",
    "  Keemun: 260.00 g",
    "  Lapsang Souchong: 100.00 g",
  ])
}

test "the whole stock's recipe is printed even if what's left already covers it" with scenarios {
  input = PlanInput {
    stock: "name,malt,smoke,honey\nAssam,2.00,4.00,8.00\nKeemun,2.00,,\nLapsang,8.00,6.00,6.00\nYunnan Gold,6.00,2.00,4.00\n",
    favorites: "name,malt,smoke,honey\nOld Caravan,3.00,2.00,4.00\n",
    on_hand: "name,grams\nAssam,500\nKeemun,500\nLapsang,500\n",
    orders: "name,batches\nOld Caravan,2\n",
    options: "--round 25 --limit 15",
  }

  expect_plan(input, [
    "Old Caravan: 2 of 2 batches not made",
    "  What's left gives a mismatch of 18.4%.",
    "",
    "Old Caravan: 2 of 2 batches after buying",
    "  50.0%  50.00 g  Lapsang",
    "  50.0%  50.00 g  Assam",
    "  Brew 0.535 times the usual amount of leaf.",
    "  Mismatch: 14.7%",
    "  Too weak: nothing",
    "  Too strong:",
    "    smoke  2.68  wanted 2.00",
    "",
    "Leaf used: nothing",
    "To buy: nothing",
  ])
}

test "a plan doesn't say that there's no recipe when the search only missed one" with scenarios {
  input = PlanInput {
    stock: ten_leaves,
    favorites: "name,malt,smoke,honey,cocoa,floral,grass,toast,earth,brisk\nThirds,3.33,0.33,2,1.67,3,1,0.67,3.33,3\n",
    on_hand: "name,grams\nAssam,1000\nJasmine Pearl,1000\nRipe Pu-erh,1000\nKeemun,1000\n",
    orders: "name,batches\nThirds,5\n",
    options: "--limit 25",
  }

  expect_plan(input, [
    "Thirds: 5 of 5 batches not made",
    "  What's left gives a mismatch of 29.4%.",
    "  The whole stock's recipe has a mismatch of 28.5%, though a closer blend may exist.",
    "",
    "Leaf used: nothing",
    "To buy: nothing",
  ])
}

test "the whole stock's recipe may be over the limit, just within it, or missing" with scenarios {
  input = PlanInput {
    stock: "name,malt,smoke,citrus,floral\nAssam,8,0.5,,\nCeylon,2,,8,\n",
    favorites: "name,malt,citrus,floral\nOld Breakfast,8,,\nOld Lemon,,8,\nOld Jasmine,,,9\n",
    on_hand: "name,grams\n",
    orders: "name,batches\nOld Lemon,1\nOld Breakfast,2\nOld Jasmine,3\n",
    options: "--limit 6.2",
  }

  expect_plan(input, [
    "Old Lemon: 1 of 1 batches not made",
    "  What's left gives no recipe.",
    "  The whole stock's recipe has a mismatch of 24.3%, though a closer blend may exist.",
    "",
    "Old Breakfast: 2 of 2 batches not made",
    "  What's left gives no recipe.",
    "",
    "Old Breakfast: 2 of 2 batches after buying",
    "  100.0%  100.00 g  Assam",
    "  Brew 0.996 times the usual amount of leaf.",
    "  Mismatch: 6.2%",
    "  Too weak: nothing",
    "  Too strong: nothing",
    "",
    "Old Jasmine: 3 of 3 batches not made",
    "  What's left gives no recipe.",
    "  The whole stock gives no recipe within the limit.",
    "",
    "Leaf used: nothing",
    "To buy:",
    "  Assam: 200.00 g",
  ])
}

test "a plan works on more than 64 notes" with scenarios {
  input = PlanInput {
    stock: widened(
      "name,malt,smoke,cocoa\nAssam,8,0,0\nLapsang,0,8,0\nKeemun,7,1,4\nTarry,0,8,2\n"
    ),
    favorites: "name,malt,smoke\nOld Caravan,6,2\n",
    on_hand: "name,grams\nAssam,74.99\nLapsang,24.99\nKeemun,200\nTarry,100\n",
    orders: "name,batches\nOld Caravan,3\n",
    options: "--kinds 2 --tolerance 1 --limit 60",
  }

  expect_plan(input, [
    "Old Caravan: 2 of 3 batches",
    "  88.6%  88.60 g  Keemun",
    "  11.4%  11.40 g  Tarry",
    "  Brew 0.730 times the usual amount of leaf.",
    "  Mismatch: 50.6%",
    "  Too weak:",
    "    malt  4.53  wanted 6.00",
    "  Too strong:",
    "    cocoa  2.75  wanted 0.00",
    "",
    "Old Caravan: 1 of 3 batches not made",
    "  What's left gives a mismatch of 95.2%.",
    "",
    "Old Caravan: 1 of 3 batches after buying",
    "  75.0%  75.00 g  Assam",
    "  25.0%  25.00 g  Lapsang",
    "  Brew 1.00 times the usual amount of leaf.",
    "  Mismatch: 0.0%",
    "  Too weak: nothing",
    "  Too strong: nothing",
    "",
    "Leaf used:",
    "  Keemun: 177.20 g, 22.80 g left",
    "  Tarry: 22.80 g, 77.20 g left",
    "To buy:",
    "  Assam: 0.01 g",
    "  Lapsang: 0.01 g",
  ])
}

test "a plan shows names as a recipe does, with no control characters" with scenarios {
  input = PlanInput {
    stock: "name,malt\nLot\u{1b}\u{200e}1,8\n",
    favorites: "name,malt\nOld\u{1b}[2J,8\n",
    on_hand: "name,grams\nlot\u{1b}1,100\n",
    orders: "name,batches\nold\u{1b}[2j,2\n",
  }

  expect_plan(input, [
    "Old\u{fffd}[2J: 1 of 2 batches",
    "  100.0%  100.00 g  Lot\u{fffd}1",
    "  Brew 1.00 times the usual amount of leaf.",
    "  Mismatch: 0.0%",
    "  Too weak: nothing",
    "  Too strong: nothing",
    "",
    "Old\u{fffd}[2J: 1 of 2 batches not made",
    "  What's left gives no recipe.",
    "",
    "Old\u{fffd}[2J: 1 of 2 batches after buying",
    "  100.0%  100.00 g  Lot\u{fffd}1",
    "  Brew 1.00 times the usual amount of leaf.",
    "  Mismatch: 0.0%",
    "  Too weak: nothing",
    "  Too strong: nothing",
    "",
    "Leaf used:",
    "  Lot\u{fffd}1: 100.00 g, 0.00 g left",
    "To buy:",
    "  Lot\u{fffd}1: 100.00 g",
  ])
}

test "a mistake in any of a plan's files is named, and nothing is printed" with scenarios {
  (file, text, message) = each(
    (
      "have",
      "name,grams\nAssam,500\nKeemun,500\n",
      `:3: the stock file has no tea called "Keemun"`,
    ),
    (
      "orders",
      "name,batches\nOld Breakfast,1\nOld Caravan,1.5\n",
      `:3: batches is "1.5", which isn't a whole number from 1 to 10,000`,
    ),
    ("orders", "name,batches\n,\n", ": it lists no orders"),
    ("lost", "name,malt\n", ": it lists no teas"),
    ("stock", "name,malt\nAssam\n", ":2: expected 2 cells, but found 1"),
  )

  with_tool(() => {
    write_file("lost", "name,malt,smoke\nOld Breakfast,8,0\nOld Caravan,2,6\n")
    write_file("have", "name,grams\nAssam,500\n")
    write_file("orders", "name,batches\nOld Breakfast,1\n")
    expect run_command("plan stock lost have x")
      == CommandResult { exit_code: 2, stderr: "blend: x: no such file or folder\n" }

    write_file(file, text)
    expect run_command("plan stock lost have orders")
      == CommandResult { exit_code: 1, stderr: "blend: {file}{message}\n" }
  })
}

test "a leaf that's on hand twice is a mistake, and isn't added up" with scenarios {
  input = PlanInput {
    stock: "name,malt,smoke\nAssam,8.00,\nLapsang,,8.00\n",
    favorites: "name,malt,smoke\nOld Caravan,6.00,2.00\n",
    on_hand: "name,grams\nAssam,100\nLapsang,100\n assam ,50\n",
    orders: "name,batches\nOld Caravan,1\n",
  }

  with_tool(() => {
    refused = run_plan_on(input)
    expect (refused.exit_code, refused.stdout[..]) == (1, "")
    expect refused.stderr.starts_with("blend: have:4: ")
  })
}
