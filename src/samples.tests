// The censuses that several tests use, each followed by any regions files that go with it.

// Within each district every pair can talk, and across the line only North's bilingual can.
pub const two_districts = """
  district,languages,people
  North,French,2
  North,French+German,1
  South,German,2
  """

pub const coast_and_hills = """
  district,languages,people
  Port,French,3
  Cape,German,2
  Ridge,German,4
  Moor,French+German,1
  Moor,Italian,1
  Isle,Italian,1
  """

// Far has none of the census's districts, Port is also a district, and Ridge's row is repeated.
pub const three_regions = """
  code,Region,District
  1,Far,Nowhere
  2,Port,PORT
  3,Hills,ridge
  4,port,Cape
  5,Hills,Moor
  6,Sea,Isle
  7,HILLS,Ridge
  """

// Ferry, Coast and Health share Port, and Hills shares Ridge with Health and Moor with Rail.
pub const five_regions = """
  region,district
  Ferry,Isle
  Coast,Port
  Coast,Cape
  Hills,Ridge
  Hills,Moor
  Health,cape
  HEALTH,Ridge
  ferry,PORT
  Coast,Isle
  Health,Port
  Health,Nowhere
  Rail,Moor
  Ferry,Isle
  """

pub const valley: [u8] = embed "../examples/valley.csv"

// Metro has Lakeside, which is also in Lowlands, and Hillside, which is also in Uplands.
pub const with_metro: [u8] = embed "../examples/overlap.csv"

pub const three_districts = """
  district,languages,people
  Port,French,3
  Cape,German,2
  Cape,French+German,1
  Ridge,Italian,2
  Ridge,German+Italian,1
  """

// Coast and Inland share Cape, and have equally many people. Nation has everyone.
pub const with_nation = """
  district,region
  Port,Coast
  Cape,Coast
  Ridge,Inland
  Cape,Inland
  Port,Nation
  Cape,Nation
  Ridge,Nation
  """
