district,region
Lakeside,Lowlands
Southgate,Lowlands
Hillside,Uplands
Lakeside,Metro
Hillside,Metro
