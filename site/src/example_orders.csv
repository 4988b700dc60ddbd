Order,Brand,Name,Size,Packs,Needs,Substitutes
1001,Casa Lina,Extra virgin olive oil,750 ml,2,,
1001,Basko,Spaghetti,500 g,3,,
1002,Casa Lina,Extra virgin olive oil,750 ml,2,,
1002,Polder,Whole milk,1 L,4,,
1003,Moulin Clair,Plain flour,1 kg,1,Vegan; Organic,
1003,Casa Lina,Chopped tomatoes,400 g,2,,
1004,Zonnehof,Free-range eggs,12 pcs,1,,no
1004,Atlas,Extra virgin olive oil,250 ml,2,,
1005,Basko,Whole milk,1 L,2,,yes
