name,malt,smoke,honey,cocoa,muscatel,floral,citrus,toast,earth,brisk
Old Caravan,5,4,3,3,,1,,3,1.5,3.5
Station Hotel Afternoon,3,,2.5,,4,4,6,,,4.5
