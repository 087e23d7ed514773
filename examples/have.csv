name,grams
Assam,2000
Ceylon,1500
Darjeeling,900
Keemun,400
Lapsang Souchong,400
Yunnan Gold,1000
Da Hong Pao,500
Jasmine Pearl,60
