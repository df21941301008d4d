import ./beds { Beds }

const cabin_header = "cabin,category,rank,beds\n"

fn load_cabins(text: Str) -> Lodge { load(Sheets { cabins: Sheet { name: "cabins", text } }) }

fn cabin_problems(text: Str) -> List<Text> {
  _ = load_cabins(text) catch e { return e.problems }
  []
}

test "cabins share a category however its name is typed" {
  lodge =
    load_cabins(cabin_header + "Boto,River Double,2,double\nTatu, river double ,2,2 singles\n")
  beds = Beds { adult_places: 2, places: 2 }
  expect lodge.categories == [Category { name: "River Double", rank: 2 }]
  expect lodge.cabins
    == [Cabin { name: "Boto", category: 0, beds }, Cabin { name: "Tatu", category: 0, beds }]
}

test "a spreadsheet's export is read as it comes" {
  lodge = load_cabins("\u{feff}Beds;Notes;Cabin;Rank;Category\r\nking;new;Onça;3;suite\r\n;;;;\r\n")
  expect lodge.cabins.map(cabin => cabin.name) == ["Onça"]
}

test "every bad cabin is reported with its line" {
  rows = """
    Boto,river,2,double
    BOTO,river,2,double
    Tatu,river,1,double
    ,river,2,double
    Anta,river,2,hammock
    Paca,river,high,double
    """
  expect cabin_problems(cabin_header + rows) == [
    `cabins: line 3: cabin "BOTO" is listed twice`,
    `cabins: line 4: category "river" has rank 2 on an earlier line`,
    `cabins: line 5: the cabin is blank`,
    `cabins: line 6: "hammock" isn't a number and a kind of bed (single, double, queen, king, bunk, child)`,
    `cabins: line 7: rank must be a whole number`,
  ]
}

test "a missing column is reported once, and so is broken CSV" {
  expect cabin_problems("cabin,category,beds\nA,b,double\nC,d,double\n")
    == [`cabins: no column "rank"`]
  expect cabin_problems("").size == 4
  expect cabin_problems(cabin_header + "\"Boto,river,2,double\n")
    == [`cabins: line 2: a quote isn't closed`]
}
