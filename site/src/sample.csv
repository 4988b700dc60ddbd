Name,Brand,Kind,Size,Packaging,Price,Weekly orders,Vegan,Vegetarian,Gluten-free,Dairy-free,Nut-free,Halal,Kosher,Organic,French name,Dutch name,Stock at Ixelles,Stock at Saint-Gilles,Stock at Schaerbeek
Plain flour,Moulin Clair,Plain flour,1 kg,bag,1.89,410,required,optional,no,optional,required,,optional,no,Farine de blé,Tarwebloem,0,36,22
Plain flour,Moulin Clair,Plain flour,500 g,bag,1.05,120,required,optional,no,optional,required,,optional,no,Farine de blé,Tarwebloem,18,9,0
Everyday flour,Basko,Plain flour,1 kg,bag,1.19,260,optional,optional,no,optional,,,,no,Farine tous usages,Bloem voor elke dag,40,52,31
Stoneground flour,Zonnehof,Plain flour,1 kg,bag,2.29,85,required,optional,no,optional,required,,,required,Farine de meule,Steengemalen bloem,7,0,12
Baker's flour,Moulin Clair,Plain flour,2.5 kg,bag,3.99,45,required,optional,no,optional,required,,optional,no,Farine du boulanger,Bakkersbloem,6,4,5
Tipo 00 flour,Casa Lina,Plain flour,1 kg,bag,2.95,70,required,optional,no,optional,required,,,no,Farine type 00,Bloem type 00,11,8,0
White spelt flour,Zonnehof,Spelt flour,1 kg,bag,2.69,55,required,optional,no,optional,required,,,optional,Farine d'épeautre,Speltbloem,9,5,6
Wholegrain rye flour,Zonnehof,Rye flour,1 kg,bag,2.49,20,required,optional,no,optional,required,,,optional,Farine de seigle,Roggemeel,5,3,4
Gluten-free flour blend,Freewell,Gluten-free flour,1 kg,box,3.79,105,optional,optional,required,optional,required,,,no,Mélange sans gluten,Glutenvrije bloemmix,8,6,3
Rice flour blend,Atlas,Gluten-free flour,500 g,bag,1.99,30,optional,optional,required,optional,required,optional,,no,Mélange de farine de riz,Rijstmeelmix,10,1,8
Whole milk,Polder,Whole milk,1 L,carton,1.29,620,no,required,optional,no,optional,,,no,Lait entier,Volle melk,64,0,48
Whole milk,Polder,Whole milk,500 ml,carton,0.79,140,no,required,optional,no,optional,,,no,Lait entier,Volle melk,20,14,12
Whole milk,Basko,Whole milk,1 L,bottle,1.05,380,no,required,optional,no,optional,,,no,Lait entier,Volle melk,0,38,0
Meadow milk,Zonnehof,Whole milk,1 L,bottle,1.59,130,no,required,optional,no,optional,,,required,Lait de prairie,Weidemelk,12,10,9
Barista oat drink,Haver & Co,Oat drink,1 L,carton,2.29,390,required,optional,no,required,required,,,no,Boisson à l'avoine barista,Haverdrink barista,0,30,26
Oat drink,Basko,Oat drink,1 L,carton,1.49,210,required,optional,no,required,,,,no,Boisson à l'avoine,Haverdrink,33,25,19
Organic oat drink,Zonnehof,Oat drink,750 ml,carton,1.95,60,required,optional,no,required,optional,,,optional,Boisson à l'avoine bio,Biologische haverdrink,1,8,7
Almond drink,Haver & Co,Almond drink,1 L,carton,2.39,95,required,optional,optional,required,no,,,no,Boisson aux amandes,Amandeldrink,16,11,9
Soya drink,Freewell,Soya drink,1 L,carton,1.89,90,required,optional,optional,required,optional,,,no,Boisson au soja,Sojadrink,0,12,10
Greek-style yoghurt,Polder,Plain yoghurt,500 g,tub,2.19,240,no,required,optional,no,optional,,,no,Yaourt à la grecque,Griekse yoghurt,0,15,20
Stirred yoghurt,Basko,Plain yoghurt,500 ml,tub,1.29,110,no,required,optional,no,optional,,,no,Yaourt brassé,Roeryoghurt,24,18,16
Natural yoghurt,Zonnehof,Plain yoghurt,125 g,tub,0.65,75,no,required,optional,no,optional,,,optional,Yaourt nature,Natuuryoghurt,30,3,22
Pouring yoghurt,Polder,Plain yoghurt,500 ml,carton,1.45,50,no,required,optional,no,optional,,,no,Yaourt liquide,Schenkyoghurt,8,6,7
Free-range eggs,Zonnehof,Eggs,12 pcs,box,4.29,350,no,required,optional,optional,,,,,Œufs de plein air,Vrije-uitloopeieren,0,21,17
Free-range eggs,Zonnehof,Eggs,6 pcs,box,2.29,280,no,required,optional,optional,,,,,Œufs de plein air,Vrije-uitloopeieren,26,19,0
Barn eggs,Basko,Eggs,6 pcs,box,1.69,300,no,required,optional,optional,,,,no,Œufs de poules au sol,Scharreleieren,34,28,25
Spaghetti,Casa Lina,Spaghetti,500 g,box,1.69,330,required,optional,no,optional,,,,no,Spaghetti,Spaghetti,42,37,0
Spaghetti,Basko,Spaghetti,500 g,bag,1.39,150,required,optional,no,optional,,,,no,Spaghetti,Spaghetti,29,0,24
Egg spaghetti,Casa Lina,Spaghetti,250 g,box,1.05,40,no,required,no,optional,,,,no,Spaghetti aux œufs,Eierspaghetti,14,12,10
Corn spaghetti,Freewell,Spaghetti,500 g,box,2.09,115,optional,optional,required,optional,,,,no,Spaghetti de maïs,Maïsspaghetti,13,9,11
Chopped tomatoes,Casa Lina,Tinned tomatoes,400 g,can,1.15,290,required,optional,optional,optional,optional,,,no,Tomates concassées,Tomatenblokjes,0,0,35
Chopped tomatoes,Basko,Tinned tomatoes,400 g,can,0.95,220,required,optional,optional,optional,optional,,,no,Tomates concassées,Tomatenblokjes,60,44,41
Peeled tomatoes,Atlas,Tinned tomatoes,800 g,can,1.89,65,required,optional,optional,optional,optional,optional,,no,Tomates pelées,Gepelde tomaten,15,12,0
Passata,Casa Lina,Passata,500 ml,bottle,1.39,80,required,optional,optional,optional,optional,,,no,Coulis de tomates,Passata,19,17,14
Extra virgin olive oil,Casa Lina,Olive oil,750 ml,bottle,8.49,160,required,optional,optional,optional,optional,,,no,Huile d'olive vierge extra,Extra vierge olijfolie,0,0,9
Extra virgin olive oil,Atlas,Olive oil,250 ml,bottle,3.19,55,required,optional,optional,optional,optional,optional,,no,Huile d'olive vierge extra,Extra vierge olijfolie,12,10,2
Olive oil,Basko,Olive oil,750 ml,bottle,6.99,125,required,optional,optional,optional,,,,no,Huile d'olive,Olijfolie,17,13,15
Halal chicken stock,Atlas,Chicken stock,8 pcs,box,1.59,135,no,no,no,optional,,required,,no,Bouillon de poule halal,Halal kippenbouillon,21,16,0
Chicken stock,Basko,Chicken stock,8 pcs,box,0.99,90,no,no,no,optional,,,,no,Bouillon de poule,Kippenbouillon,25,20,18
Vegetable stock,Zonnehof,Vegetable stock,8 pcs,box,1.79,70,required,optional,no,optional,,optional,,optional,Bouillon de légumes,Groentebouillon,11,9,8
Hazelnut spread,Basko,Chocolate spread,400 g,jar,2.49,190,no,required,optional,no,no,,,no,Pâte aux noisettes,Hazelnootpasta,23,19,21
Nut-free cocoa spread,Freewell,Chocolate spread,400 g,jar,2.99,100,no,required,optional,no,required,,,no,Pâte au cacao sans noix,Chocopasta zonder noten,9,7,6
