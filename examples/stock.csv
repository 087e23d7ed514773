name,malt,smoke,honey,cocoa,muscatel,floral,citrus,grass,toast,earth,brisk
Assam,8,,2,2,,,,,1,1,7
Ceylon,3,,2,,1,1,5,,,,8
Darjeeling,1,,2,,8,5,2,2,,,5
Keemun,4,2,3,6,1,3,,,2,1,3
Lapsang Souchong,3,9,1,1,,,,,3,2,3
Yunnan Gold,6,,8,4,,1,,,1,2,2
Da Hong Pao,1,1,3,3,2,3,,,8,2,2
Jasmine Pearl,,,3,,,9,,3,,,1
Sencha,,,,,,1,1,9,,,4
Ripe Pu-erh,2,1,1,3,,,,,1,9,1
