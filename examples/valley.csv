district,languages,people
Lakeside,French,5200
Lakeside,German,800
Lakeside,French+German,2100
Lakeside,French+English,900
Lakeside,Portuguese,350
Lakeside,French+Portuguese,650
Hillside,German,4300
Hillside,Romansh,120
Hillside,German+Romansh,780
Hillside,German+Italian,500
Hillside,German+French+English,300
Southgate,Italian,2600
Southgate,Italian+German,700
Southgate,Italian+French,450
Southgate,English,150
Southgate,,100
