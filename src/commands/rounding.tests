// What `--round` does to recipes and plans.
import server/scenarios { run_command, write_file }
import /src/main { with_tool }
import ./fixtures {
  FindInput, PlanInput, expect_plan, expect_recipes, lines, ten_leaves, two_favorites, widened,
}

test "weights are rounded to whole grams, and the rest follows from them" with scenarios {
  input = FindInput {
    stock: ten_leaves,
    favorites: "name,malt,smoke,honey,cocoa,muscatel,floral,citrus,toast,earth,brisk\nOld Caravan,5,4,3,3,,1,,3,1.5,3.5\n",
    options: "-k 3 -b 250 --round 1",
  }

  expect_recipes(input, [
    "Old Caravan",
    "  52.8%  132.00 g  Keemun",
    "  31.6%   79.00 g  Lapsang Souchong",
    "  15.6%   39.00 g  Assam",
    "  Brew 1.03 times the usual amount of leaf.",
    "  Mismatch: 19.1%",
    "  Too weak:",
    "    toast  2.23  wanted 3.00",
    "    honey  2.29  wanted 3.00",
    "    malt   4.45  wanted 5.00",
    "  Too strong:",
    "    cocoa     3.92  wanted 3.00",
    "    floral    1.64  wanted 1.00",
    "    muscatel  0.55  wanted 0.00",
  ])
}

test "weights can be rounded to tenths of a gram" with scenarios {
  input = FindInput {
    stock: ten_leaves,
    favorites: two_favorites,
    options: "-k 3 -b 50 --round 0.1",
  }

  expect_recipes(input, [
    "Old Caravan",
    "  53.0%  26.50 g  Keemun",
    "  31.4%  15.70 g  Lapsang Souchong",
    "  15.6%   7.80 g  Assam",
    "  Brew 1.03 times the usual amount of leaf.",
    "  Mismatch: 19.1%",
    "  Too weak:",
    "    toast  2.23  wanted 3.00",
    "    honey  2.29  wanted 3.00",
    "    malt   4.45  wanted 5.00",
    "  Too strong:",
    "    cocoa     3.93  wanted 3.00",
    "    floral    1.64  wanted 1.00",
    "    muscatel  0.55  wanted 0.00",
    "",
    "Station Hotel Afternoon",
    "  53.6%  26.80 g  Ceylon",
    "  35.4%  17.70 g  Darjeeling",
    "  11.0%   5.50 g  Jasmine Pearl",
    "  Brew 1.06 times the usual amount of leaf.",
    "  Mismatch: 34.8%",
    "  Too weak:",
    "    citrus  3.59  wanted 6.00",
    "    malt    2.08  wanted 3.00",
    "    floral  3.49  wanted 4.00",
    "  Too strong:",
    "    brisk  6.53  wanted 4.50",
    "    grass  1.10  wanted 0.00",
  ])
}

test "leaves that round to the same weight are listed as they were picked" with scenarios {
  input = FindInput {
    stock: "name,malt,smoke\nAssam,7,0\nLapsang,0,10\n",
    favorites: "name,malt,smoke\nCamp Fire,6,6.5\n",
    options: "--round 25",
  }

  expect_recipes(input, [
    "Camp Fire",
    "  50.0%  50.00 g  Lapsang",
    "  50.0%  50.00 g  Assam",
    "  Brew 1.44 times the usual amount of leaf.",
    "  Mismatch: 13.4%",
    "  Too weak:",
    "    malt  5.03  wanted 6.00",
    "  Too strong:",
    "    smoke  7.18  wanted 6.50",
  ])
}

test "of three equal shares, the last picked is the one that's rounded down" with scenarios {
  input = FindInput {
    stock: "name,malt,smoke,honey\nAssam,8.00,,\nLapsang,,8.00,\nYunnan Gold,,,8.00\n",
    favorites: "name,malt,smoke,honey\nThirds,4.00,4.00,4.00\n",
    options: "--round 5 --limit 0",
  }

  expect_recipes(input, [
    "Thirds",
    "  35.0%  35.00 g  Assam",
    "  35.0%  35.00 g  Lapsang",
    "  30.0%  30.00 g  Yunnan Gold",
    "  Brew 1.49 times the usual amount of leaf.",
    "  Mismatch: 7.1%",
    "  Too weak: nothing",
    "  Too strong: nothing",
  ])
}

test "weights are rounded on more than 64 notes" with scenarios {
  input = FindInput {
    stock: widened("name,n1,n2,n65\nAssam,8,2,\nKeemun,,3,6\n"),
    favorites: "name,n1,n2,n65\nOld Breakfast,5,2.5,2\n",
    options: "--round 2.5",
  }

  expect_recipes(input, [
    "Old Breakfast",
    "  65.0%  65.00 g  Assam",
    "  35.0%  35.00 g  Keemun",
    "  Brew 0.976 times the usual amount of leaf.",
    "  Mismatch: 3.8%",
    "  Too weak: nothing",
    "  Too strong: nothing",
  ])
}

test "a plan deducts the rounded weights, and doesn't round what's left" with scenarios {
  input = PlanInput {
    stock: ten_leaves,
    favorites: "name,malt,smoke,honey,cocoa,muscatel,floral,citrus,toast,earth,brisk\nOld Caravan,5,4,3,3,,1,,3,1.5,3.5\n",
    on_hand: "name,grams\nAssam,2000\nKeemun,396.5\nLapsang Souchong,237.25\n",
    orders: "name,batches\nOld Caravan,3\n",
    options: "-k 3 -b 250 --round 1",
  }

  expect_plan(input, [
    "Old Caravan: 3 of 3 batches",
    "  52.8%  132.00 g  Keemun",
    "  31.6%   79.00 g  Lapsang Souchong",
    "  15.6%   39.00 g  Assam",
    "  Brew 1.03 times the usual amount of leaf.",
    "  Mismatch: 19.1%",
    "  Too weak:",
    "    toast  2.23  wanted 3.00",
    "    honey  2.29  wanted 3.00",
    "    malt   4.45  wanted 5.00",
    "  Too strong:",
    "    cocoa     3.92  wanted 3.00",
    "    floral    1.64  wanted 1.00",
    "    muscatel  0.55  wanted 0.00",
    "",
    "Leaf used:",
    "  Assam: 117.00 g, 1883.00 g left",
    "  Keemun: 396.00 g, 0.50 g left",
    "  Lapsang Souchong: 237.00 g, 0.25 g left",
    "To buy: nothing",
  ])
}

test "a plan buys for the rounded weights, and doesn't round what it buys" with scenarios {
  input = PlanInput {
    stock: "name,malt,smoke\nAssam,8,0\nLapsang,2,9\n",
    favorites: "name,malt,smoke\nCamp Fire,6,3\n",
    on_hand: "name,grams\nAssam,140.25\nLapsang,500\n",
    orders: "name,batches\nCamp Fire,5\n",
    options: "--round 5",
  }

  expect_plan(input, [
    "Camp Fire: 2 of 5 batches",
    "  65.0%  65.00 g  Assam",
    "  35.0%  35.00 g  Lapsang",
    "  Brew 1.00 times the usual amount of leaf.",
    "  Mismatch: 2.7%",
    "  Too weak: nothing",
    "  Too strong: nothing",
    "",
    "Camp Fire: 3 of 5 batches not made",
    "  What's left gives a mismatch of 77.6%.",
    "",
    "Camp Fire: 3 of 5 batches after buying",
    "  65.0%  65.00 g  Assam",
    "  35.0%  35.00 g  Lapsang",
    "  Brew 1.00 times the usual amount of leaf.",
    "  Mismatch: 2.7%",
    "  Too weak: nothing",
    "  Too strong: nothing",
    "",
    "Leaf used:",
    "  Assam: 130.00 g, 10.25 g left",
    "  Lapsang: 70.00 g, 430.00 g left",
    "To buy:",
    "  Assam: 184.75 g",
  ])
}

test "a plan's limit goes by the rounded weights" with scenarios {
  with_tool(() => {
    write_file("lost", "name,malt,smoke\nCaravan,6,1\n")
    write_file("have", "name,grams\nAssam,100\nLapsang,100\n")
    write_file("orders", "name,batches\nCaravan,1\n")
    command = "plan stock lost have orders --limit 10"
    expect run_command(command).stdout.starts_with("Caravan: 1 of 1 batches\n")
    expect run_command("{command} --round 50").stdout == lines([
      "Caravan: 1 of 1 batches not made",
      "  What's left gives a mismatch of 16.4%.",
      "  The whole stock's recipe has a mismatch of 16.4%, though a closer blend may exist.",
      "",
      "Leaf used: nothing",
      "To buy: nothing",
    ])
  })
}

test "grams on hand, batches and --round go by their value" with scenarios {
  input = PlanInput {
    stock: "name,malt,smoke\nAssam,8.00,\nLapsang,,8.00\n",
    favorites: "name,malt,smoke\nOld Caravan,6.00,2.00\n",
    on_hand: "name,grams\nAssam,150.500\nLapsang,50.0\n",
    orders: "name,batches\nOld Caravan,2.0\n",
    options: "--round 2.500",
  }

  expect_plan(input, [
    "Old Caravan: 2 of 2 batches",
    "  75.0%  75.00 g  Assam",
    "  25.0%  25.00 g  Lapsang",
    "  Brew 1.00 times the usual amount of leaf.",
    "  Mismatch: 0.0%",
    "  Too weak: nothing",
    "  Too strong: nothing",
    "",
    "Leaf used:",
    "  Assam: 150.00 g, 0.50 g left",
    "  Lapsang: 50.00 g, 0.00 g left",
    "To buy: nothing",
  ])
}

test "a --round that can't be used is refused by every command" with scenarios {
  command = each("find stock lost", "plan stock lost have orders", "trial")
  out_of_range = ["0", "0.015", "-1", "1000.01 -b 1000.01", "five"]
  not_dividing = ["3", "200", "5 -b 252", "0.25 -b 100.1"]
  with_tool(() => {
    write_file("have", "name,grams\nAssam,500\n")
    write_file("orders", "name,batches\nCaravan,1\n")
    for value in out_of_range[..] + not_dividing {
      refused = run_command("{command} --round {value}")
      expect (refused.exit_code, refused.stdout[..]) == (2, "")
      expect refused.stderr.lines()[0].contains("--round")
    }
  })
}

test "--round goes by its value, from 0.01 to 1,000, and is in the help" with scenarios {
  with_tool(() => {
    find = "find stock lost -b 333.33"
    expect run_command("{find} --round 0.01") == run_command(find)
    expect run_command("{find} --round 111.110").stdout.contains("66.7%  222.22 g  Assam\n")
    expect run_command("find stock lost -b 1000 --round 1000").stdout
      .starts_with("Caravan\n  100.0%  1000.00 g  Assam\n  Brew")
    expect run_command("find stock lost -b 40000000000000 --round 1000").stdout
      .contains("75.0%  30000084676000.00 g  Assam\n")
    expect run_command("--help").stdout.contains("--round GRAMS")
  })
}
