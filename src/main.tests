// These tests run the real main on a simulated machine. Their sections follow a run: reading a
// table, gathering, drawing, counting and saving.
import server/scenarios {
  CommandResult, check_all_or_nothing, read_file, run_command, start_command,
}

const bakery = "loaf,baked,sold\nRye,12,7\nBun,6,8\n"
const old_picture = `<svg xmlns="http://www.w3.org/2000/svg"/>`
const by_item = "--by item --before baked --after sold"

fn with_tool(scene: fn()) {
  scenarios.run(
    main,
    autostart: false,
    files: [("in.csv", bakery), ("old.svg", old_picture)],
    scene,
  )
}

fn refusal(exit_code: u8, message: Str) -> CommandResult {
  CommandResult { exit_code, stderr: "goat: {message}\n" }
}

fn printed_counts(stalls: Str) -> CommandResult {
  CommandResult { stdout: "name,rows,before,after,lost,tile,shadow,bitten\n{stalls}" }
}

// ## Reading a plain table

test "a file or standard input gives the same picture, printed or saved" with scenarios {
  with_tool(() => {
    svg = run_command("in.csv").stdout
    expect svg.starts_with("<svg") and svg.contains("Rye, in the goat: 5 tiles")
    expect run_command("", input: bakery) == CommandResult { stdout: svg }
    expect run_command("- -o new.svg", input: bakery) == CommandResult {}
    expect read_file("new.svg") == svg
  })
}

test "--header skips a row of years" with scenarios {
  with_tool(() => {
    expect not run_command("--header", input: "year,2025,2026\nRye,3,1").stdout.contains("year")
  })
}

test "--header skips a spreadsheet's first row, after its byte-order mark" with scenarios {
  with_tool(() => {
    scenarios.write_file(
      "years.csv",
      "\u{feff}item,2025,2026\r\n,,\r\n Rye ,\"1,200\",900\r\nBun,0,40\r\nTart,30,0\r\n",
    )
    expect run_command("years.csv --header --counts") == printed_counts(
      "Rye,1,1200,900,300,1,1200,300\nBun,1,0,40,0,1,0,0\nTart,1,30,0,30,1,30,30\n"
    )
  })
}

test "headings that are the same need --header, and others don't" with scenarios {
  with_tool(() => {
    (options, header, key) =
      each(("--header", "item,kg,kg", "kg → kg"), ("", "item,Q1,Q2", "Q1 → Q2"))
    expect run_command("{options} -o goat.svg", input: "{header}\nBun,30,15\n") == CommandResult {}
    svg = read_file("goat.svg") else panic("it was saved")
    expect svg.contains(">Signs read {key}.<") and svg.contains(">Bun<")
    expect svg.count(`class="stall"`) == 1
  })
}

test "a first row with missing figures is refused, with its line" with scenarios {
  with_tool(() => {
    advice = "isn't a number such as 1200 or 12.5; --header accepts this row as a header"
    expect run_command("", input: "Rye,N/A,N/A\nBun,30,15\n")
      == refusal(1, "line 1: \"N/A\" {advice}")
    expect run_command("", input: ",,\nRye, closed,closed \nBun,30,15\n")
      == refusal(1, "line 2: \"closed\" {advice}")
  })
}

test "a refusal says why, and harms no file" with scenarios {
  with_tool(() => {
    expect run_command("-o old.svg", input: "Rye,3,1\nBun,-4,1")
      == refusal(1, `line 2: "-4" is negative`)
    expect run_command("x -o old.svg") == refusal(2, `"x": no such file or folder`)
    expect run_command("in.csv -o no/new.svg")
      == refusal(3, `couldn't write the picture: "no/new.svg": no such file or folder`)
    expect read_file("old.svg") == old_picture and read_file("in.csv") == bakery
  })
}

// ## Text that isn't UTF-8

test "a table in Latin-1 is refused with its line, and harms no file" with scenarios {
  with_tool(() => {
    expect run_command("", input: concat(["Rye,30,20\nCr", [u8(0xea)], "pe,3,2\n"]))
      == refusal(1, "line 2: the table isn't UTF-8 text")

    scenarios.write_file("latin.csv", [u8(0xe9), ',', '2', ',', '1'])
    expect run_command("latin.csv -o old.svg") == refusal(1, "line 1: the table isn't UTF-8 text")
    expect read_file("old.svg") == old_picture
  })
}

// It has a byte-order mark, both line endings, a blank line and a cell of two lines.
const awkward_export = [
  "\u{feff}item,baked,sold,note\r\n",
  "Crêpe,30,20,\n",
  "\n",
  "Bun,9,8,\"rain,\n",
  "then sun\"\r\n",
  "Total,39,28,🍞",
]

// A Latin-1 letter, a stray continuation, a cut-off character, an overlong one and a surrogate.
const bad_bytes: List<List<u8>> = [[0xea], [0x80], [0xf0, 0x9f], [0xc0, 0x8a], [0xed, 0xa0, 0x80]]

test "wherever the first byte that isn't UTF-8 is, its line is named" with scenarios {
  with_tool(() => {
    at = each(0..awkward_export.size)
    letters = awkward_export[at].trim_suffix("\n").char_list()
    for column in 0..=letters.size {
      start = awkward_export[..at].join("") + letters[..column].map(c => "{c}").join("")
      rest = awkward_export.join("").trim_prefix(start)
      for bad in bad_bytes {
        for input in [
          concat([start, bad]),
          concat([start, bad, rest]),
          concat([start, bad, rest, bad]),
        ] {
          expect run_command("{by_item} --skip item=Total --counts", input: input)
            == refusal(1, "line {at + 1}: the table isn't UTF-8 text")
        }
      }
    }
  })
}

// ## Reading an export

test "the three columns come together, and differ once they're trimmed" with scenarios {
  with_tool(() => {
    expect run_command(each("--by a", "--after a", "--by a --before b", "--before a --after b"))
      == refusal(2, "--by, --before and --after come together")
    (by, before, after) = each(("a", "a", "b"), ("a", "b", "' a'"), ("a", "'b '", "b"))
    expect run_command("--by {by} --before {before} --after {after}")
      == refusal(2, "--by, --before and --after have to name three different headings")
  })
}

test "an export's rows are summed by name, with or without --header" with scenarios {
  with_tool(() => {
    input = """
      date,sold, item ,baked,note
      2027-03-01,20,Rye,30,
      2027-03-01,15,Bun,30,"rain, all day"
      2027-03-01,12,"Tart, plum",10,
      ,,,,
      2027-03-02,18, Rye ,30,N/A
      2027-03-02,25,Bun,20,day-old sold too
      2027-03-02,9,"Tart, plum",10,
      2027-03-02,"1,195",rye,"1,200",

      """
    expect run_command("{by_item} --counts {each("", "--header")}", input: input)
      == printed_counts("""
        Bun,2,50,40,10,1,50,10
        Rye,2,60,38,22,1,60,22
        "Tart, plum",2,20,21,0,1,20,0
        rye,1,1200,1195,5,1,1200,5

        """)
  })
}

test "sums are exact, and the order of names settles a tie in rounding" with scenarios {
  with_tool(() => {
    input = """
      item,baked,sold
      Scone,10.1,8.1
      Bun,20.2,18.2
      Rye,30,29
      Scone,9.9,7.9
      Rye,30.00,29.50
      Bun,19.8,17.8
      Rye,40,38.5

      """
    expect run_command("{by_item} --tile 10 --counts", input: input)
      == printed_counts("Bun,2,40,36,4,10,4,1\nRye,3,100,97,3,10,10,0\nScone,2,20,16,4,10,2,0\n")
  })
}

test "a heading that's there twice is refused by name" with scenarios {
  with_tool(() => {
    expect run_command(by_item, input: "item,sold,baked,sold\nRye,20,30,50\n")
      == refusal(1, `the header has "sold" more than once`)
  })
}

test "an export is drawn as its sums would be, and the border counts its rows" with scenarios {
  with_tool(() => {
    svg = run_command(by_item, input: "\nsold,item,baked\n4,Rye,9\n,,\n8,Bun,6\n3,Rye,3\n").stdout
    expect svg.contains(
      ">Signs read baked → sold. A gold fringe marks growth. Summed from 3 of 3 rows.<"
    )
    by_hand = run_command("", input: "item,baked,sold\nBun,6,8\nRye,12,7\n").stdout
    expect svg.lines().filter(line => not line.contains("Signs read"))
      == by_hand.lines().filter(line => not line.contains("Signs read"))
  })
}

// ## An export's filters

const till_export = """
  date,shop,item,baked,sold
  2027-02-28,North,Rye,50,10
  2027-03-01,South,Rye,40,35
  2027-03-01,North,Rye,60,48
  2027-03-01,North,Bun,30,27
  2027-03-01,North,Total North,90,75
  2027-03-01,East,Rye,closed,closed
  2027-03-02,South,Bun,25,21
  2027-03-02,South,Total South,65,56
  ,,,255,141

  """

test "a filter needs the three columns, and an =" with scenarios {
  with_tool(() => {
    option = each("--only", "--skip")
    input = "item,baked,sold\nRye,30,20\n"
    expect run_command("{option} item=Rye --counts", input: input)
      == refusal(2, "--only and --skip need --by, --before and --after")
    expect run_command("{by_item} {option} Rye", input: input)
      == refusal(2, "{option} takes HEADING=VALUE, and not \"Rye\"")
  })
}

test "filters pick a month and two shops, and leave out the totals" with scenarios {
  with_tool(() => {
    scenarios.write_file("till.csv", till_export)
    by_shop = "--by shop --before baked --after sold"
    filters =
      "--only date=2027-03* --only shop=North --only shop=South --skip item=Total* --skip item="
    expect run_command("till.csv -o goat.svg {by_shop} {filters} --counts")
      == printed_counts("North,2,90,75,15,1,90,15\nSouth,2,65,56,9,1,65,9\n")
    svg = read_file("goat.svg") else panic("it was saved")
    expect svg.contains(">Signs read baked → sold. Summed from 4 of 9 rows.<")
  })
}

test "a bad row that the filters let through is refused, with its line" with scenarios {
  with_tool(() => {
    scenarios.write_file("till.csv", till_export)
    expect run_command("till.csv {by_item} --skip item=Total* --skip item= --counts")
      == refusal(1, `line 7: "closed" isn't a number such as 1200 or 12.5`)
  })
}

test "a row that's left out still needs all its cells, and its line is named" with scenarios {
  with_tool(() => {
    input = "item,baked,sold,note\nRye,30,20,\"rain,\nthen sun\"\n\nTotal,30,20\n"
    expect run_command("{by_item} --skip item=Total --counts", input: input)
      == refusal(1, "line 5: expected 4 cells, as in the header, but found 3")
  })
}

test "a blank heading can name the stalls, and be filtered on" with scenarios {
  with_tool(() => {
    input = ",2025,2026\nTotally nuts,12,9\nRye,30,20\nTotal North,42,29\nRye,5,6\n"
    expect run_command(
      "--by '' --before 2025 --after 2026 --skip '=Total *' --counts",
      input: input,
    ) == printed_counts("Rye,2,35,26,9,1,35,9\nTotally nuts,1,12,9,3,1,12,3\n")
  })
}

test "a misspelt filter is refused by name" with scenarios {
  with_tool(() => {
    input = "item,baked,sold\nRye,30,20\nBun,30,15\nTotal,60,35\n"
    expect run_command("{by_item} --skip item=Totl", input: input)
      == refusal(1, "no row matches --skip item=Totl")
  })
}

// ## Gathering with --top

const five_loaves = "Bun,60,57\nBagel,80,65\nTart,20,20\nRye,100,60\nScone,50,46\n"

test "--top takes only a whole number, 1 or more" with scenarios {
  with_tool(() => {
    top = each("0", "00", "-1", "+3", "2.5", "3.0", "1,200", "1e3", "two", "")
    expect run_command("--top '{top}' --counts", input: five_loaves)
      == refusal(2, "--top takes a whole number, 1 or more, and not \"{top}\"")
  })
}

test "--top keeps the biggest losses in their order, and gathers the rest last" with scenarios {
  with_tool(() => {
    expect run_command("--top 2 --counts", input: five_loaves) == printed_counts(
      "Bagel,1,80,65,15,1,80,15\nRye,1,100,60,40,1,100,40\n3 others,3,130,123,7,1,130,7\n"
    )
  })
}

test "if fewer than two stalls would be gathered, nothing changes" with scenarios {
  with_tool(() => {
    input = "Bun,60,57\nBagel,80,65\nRye,100,60\n"
    top = each("2", "3", "4", "99999999999999999999999")
    expect run_command("--top {top} --counts", input: input) == printed_counts(
      "Bun,1,60,57,3,1,60,3\nBagel,1,80,65,15,1,80,15\nRye,1,100,60,40,1,100,40\n"
    )
    expect run_command("--top {top}", input: input) == run_command("", input: input)
  })
}

test "a stall that has the gathered one's name isn't merged with it" with scenarios {
  with_tool(() => {
    input = "Tart,20,15\n2 others,100,70\nBun,90,85\nScone,10,9\n"
    expect run_command("--top 2 --counts", input: input) == printed_counts(
      "Tart,1,20,15,5,1,20,5\n2 others,1,100,70,30,1,100,30\n2 others,2,100,94,6,1,100,6\n"
    )
  })
}

test "a gathered table is drawn as if it had been written that way" with scenarios {
  with_tool(() => {
    expect run_command("--top 2", input: "loaf,baked,sold\n{five_loaves}")
      == run_command("", input: "loaf,baked,sold\nBagel,80,65\nRye,100,60\n3 others,130,123\n")
  })
}

test "an export is gathered after its filters and sums" with scenarios {
  with_tool(() => {
    scenarios.write_file(
      "till.csv",
      """
        date,item,baked,sold
        2027-03-01,Tart,20,14
        2027-03-01,Rye,50,40
        2027-03-01,Bun,30,27
        2027-03-01,Scone,10,9
        2027-03-02,Rye,50,38
        2027-03-02,Bun,30,27
        2027-03-02,Scone,10,8
        ,Total,200,163

        """,
    )
    expect run_command("till.csv -o goat.svg {by_item} --skip item=Total --top 2 --counts")
      == printed_counts(
        "Bun,2,60,54,6,1,60,6\nRye,2,100,78,22,1,100,22\n2 others,3,40,31,9,1,40,9\n"
      )
    svg = read_file("goat.svg") else panic("it was saved")
    expect svg.count(`class="stall"`) == 3 and svg.contains(" Summed from 7 of 8 rows.<")
    expect ["Bun", "Rye", "2 others"].all(name => svg.contains(">{name}</text>"))
  })
}

test "rounding and a tile's worth are worked out after gathering" with scenarios {
  with_tool(() => {
    input = "Bun,20,18\nRye,100,56\nTart,20,18\nScone,20,18\n"
    expect run_command("--top 1 --tile 10 --counts", input: input)
      == printed_counts("Rye,1,100,56,44,10,10,4\n3 others,3,60,54,6,10,6,1\n")
    expect run_command("--top 1 --counts", input: "Rye,12,7\nBun,2.5,1.75\nTart,1.5,1.25\n")
      == printed_counts("Rye,1,12,7,5,1,12,5\n2 others,2,4,3,1,1,4,1\n")
  })
}

test "gathering never lets a gain shrink the goat" with scenarios {
  with_tool(() => {
    input = "Rye,100,60\nBun,20,15\nTart,10,30\nScone,10,8\n"
    expect run_command("--top 1 --counts", input: input) == printed_counts(
      "Rye,1,100,60,40,1,100,40\nTart,1,10,30,0,1,10,0\n2 others,2,30,23,7,1,30,7\n"
    )
    expect run_command(each("", "--top 1"), input: input).stdout.contains("The goat ate 47 of 140.")
  })
}

test "--top keeps more stalls, rather than blame the gathered one" with scenarios {
  with_tool(() => {
    input = "Rye,100,60\nBun,50,20\nTart,50,25\nScone,20,15\n"
    expect run_command("--top 1 --counts -o goat.svg", input: input) == printed_counts(
      "Rye,1,100,60,40,1,100,40\nBun,1,50,20,30,1,50,30\n2 others,2,70,40,30,1,70,30\n"
    )
    expect read_file("goat.svg") is some(svg) and svg.contains("Main cause: Rye (40).")
  })
}

test "the gathered stall can't tie with the worst, even if then none is gathered" with scenarios {
  with_tool(() => {
    expect run_command("--top 1 --counts", input: "Tart,50,30\nRye,100,60\nBun,50,30\n")
      == printed_counts(
        "Tart,1,50,30,20,1,50,20\nRye,1,100,60,40,1,100,40\nBun,1,50,30,20,1,50,20\n"
      )
  })
}

test "--top's N rises no further than it must, and a gain doesn't excuse the rest" with scenarios {
  with_tool(() => {
    input = "Roll,10,7\nRye,100,90\nTart,10,30\nBun,20,14\nScone,20,14\nPie,5,5\n"
    expect run_command("--top 1 --counts", input: input) == printed_counts("""
      Rye,1,100,90,10,1,100,10
      Tart,1,10,30,0,1,10,0
      Bun,1,20,14,6,1,20,6
      3 others,3,35,26,9,1,35,9

      """)
  })
}

test "--top's N doesn't rise if nothing was lost" with scenarios {
  with_tool(() => {
    expect run_command("--top 1 --counts", input: "Rye,10,10\nBun,10,10\nTart,10,12\n")
      == printed_counts("Rye,1,10,10,0,1,10,0\n2 others,2,20,22,0,1,20,0\n")
  })
}

test "a gathered stall that's too large is refused, and harms no file" with scenarios {
  with_tool(() => {
    input = "Rye,2,1\nBun,0,1000000000000000000\nTart,0,1\n"
    expect run_command("--top 1 --counts -o old.svg", input: input)
      == refusal(1, "the second amounts that --top gathers add up to more than 10^18")
    expect read_file("old.svg") == old_picture
  })
}

// ## The border and a tile's worth

test "the border has the title, the verdict, a tile's worth and the rounding" with scenarios {
  with_tool(() => {
    svg = run_command("--title March", input: "loaf,baked,sold\nRye,9000,8899\nBun,6,8").stdout
    expect svg.contains(">March</text>")
    expect svg.contains(">The goat ate 101 of 9,006. Main cause: Rye (101).</text>")
    expect svg.contains(">One tile is worth 2. The goat is 51 tiles, each bitten from a shadow.<")
    expect svg.contains("by less than one tile. The goat is 1 over the true loss.</text>")
    expect svg.contains(">Signs read baked → sold. A gold fringe marks growth.</text>")
  })
}

test "--tile sets a tile's worth, if that can be drawn" with scenarios {
  with_tool(() => {
    svg = run_command("in.csv --tile 0.5").stdout
    expect svg.contains("One tile is worth 0.5.") and svg.contains("Rye, in the goat: 10 tiles")
    expect run_command("in.csv --tile 1000000000000000000").stdout.contains("too little for a goat")
    expect run_command("in.csv --tile 0") == refusal(2, "--tile can't be 0")
    expect run_command("in.csv --tile -1") == refusal(2, "--tile is negative")
    expect run_command("in.csv --tile 0.00001")
      == refusal(2, "--tile 0.00001 would take more than 1,000,000 tiles")
  })
}

// ## The counts

test "--counts lists a plain table's rows in order, and keeps those of one name apart"
    with scenarios {
  with_tool(() => {
    input = "item,kg in,kg out\nRye,2.50,1\n\"9\"\" tart\",2,3\nRye,1.5,1.5\n"
    expect run_command("--counts", input: input) == printed_counts(
      "Rye,1,2.5,1,1.5,0.5,5,3\n\"9\"\" tart\",1,2,3,0,0.5,4,0\nRye,1,1.5,1.5,0,0.5,3,0\n"
    )
  })
}

test "the counts have the worth that's chosen for a large table" with scenarios {
  with_tool(() => {
    expect run_command("- --counts", input: "Rye,9000,8899\nBun,6,8\n")
      == printed_counts("Rye,1,9000,8899,101,2,4500,51\nBun,1,6,8,0,2,3,0\n")
  })
}

test "a --tile that takes too many tiles is refused, even for just the counts" with scenarios {
  with_tool(() => {
    expect run_command("--tile 0.0001 --counts", input: "Rye,60,40\nBun,41,40\n")
      == refusal(2, "--tile 0.0001 would take more than 1,000,000 tiles")
  })
}

test "with --out, the counts are printed and the picture is saved" with scenarios {
  with_tool(() => {
    expect run_command("in.csv --counts -o new.svg")
      == printed_counts("Rye,1,12,7,5,1,12,5\nBun,1,6,8,0,1,6,0\n")
    expect read_file("new.svg") == run_command("in.csv").stdout
  })
}

test "a run that's refused, or can't save its picture, prints no counts" with scenarios {
  with_tool(() => {
    (options, exit_code) = each(
      ("-", 1),
      ("in.csv -o in.csv", 2),
      ("in.csv --tile 0.00001", 2),
      ("in.csv -o no/new.svg", 3),
    )
    result = run_command("--counts {options}", input: "Rye,3,1\nBun,-4,1")
    expect result.exit_code == exit_code and result.stdout == ""
  })
}

// ## What --out may replace

// How many of a picture's first bytes a file begins with. It takes all 12 to pass for one.
type Likeness = Int where 0 <= it <= 12

fn expect_only_pictures_replaced(original: [u8], table_arguments: Str) {
  scenarios.write_file("mine", original)
  result = run_command("{table_arguments} --counts -o mine", input: bakery)
  if original.is_empty() or original.starts_with(`<svg xmlns="`) {
    expect result.exit_code == 0
    expect read_file("mine") == run_command(table_arguments, input: bakery).stdout
  } else {
    expect result.exit_code == 2 and result.stdout == "" and result.stderr.contains("--out")
    expect scenarios.read_file_bytes("mine") is some(now) and now == original
  }
}

test "however the table arrives, --out replaces just an empty file or a picture" (
  likeness: Likeness,
  rest: List<u8>,
) with scenarios {
  with_tool(() => {
    for arguments in ["", "-", "in.csv", "in.csv --by loaf --before baked --after sold"] {
      expect_only_pictures_replaced(concat([old_picture.bytes[..likeness], rest]), arguments)
    }
  })
}

test "--out spares a file that's cut short within a picture's opening" with scenarios {
  with_tool(() => expect_only_pictures_replaced(old_picture.bytes[..each(0..=12)], "in.csv"))
}

test "--out spares a table, whichever table is read and however that arrives" with scenarios {
  with_tool(() => {
    input = each(bakery, "Rye,12,7\nBun,6,8\n", "loaf,baked,sold\nBun,6,8\nRye,12,7\n")
    scenarios.write_file("copy.csv", input)
    expect run_command("{each("", "-", "copy.csv")} -o in.csv", input: input)
      == refusal(2, "--out would overwrite a file that isn't a picture")
    expect read_file("in.csv") == bakery
  })
}

test "--out spares the first of two tables, as in -o *.csv" with scenarios {
  with_tool(() => {
    scenarios.write_file("feb.csv", "Rye,30,20\n")
    scenarios.write_file("mar.csv", "Rye,40,25\n")
    result = run_command("-o feb.csv mar.csv --counts")
    expect result.exit_code == 2 and result.stdout == "" and result.stderr.contains("--out")
    expect run_command("feb.csv --counts") == printed_counts("Rye,1,30,20,10,1,30,10\n")
  })
}

test "--out says so if it's the table's own file" with scenarios {
  with_tool(() => {
    expect run_command("in.csv -o ./in.csv") == refusal(2, "--out would overwrite the table")
    expect read_file("in.csv") == bakery
  })
}

test "--out spares a file that can't be read" with scenarios {
  with_tool(() => {
    scenarios.main_host().edit_disk(disk => { disk.denied = ["old.svg"] })
    expect run_command("in.csv --counts -o old.svg")
      == refusal(2, `--out can't be checked: "old.svg": access is denied`)
  })
}

test "a bad --out is reported before any fault in the table" with scenarios {
  with_tool(() => {
    scenarios.write_file("diary.txt", "Monday: rain.\n")
    for fault in [concat(["Bun,-4,1\n"]), concat(["Cr", [u8(0xea)], "pe,3,2\n"])] {
      expect run_command("-o diary.txt --counts", input: concat(["Rye,30,20\n", fault]))
        == refusal(2, "--out would overwrite a file that isn't a picture")
    }

    expect read_file("diary.txt") == "Monday: rain.\n"
  })
}

test "--out replaces a picture, even with one that has no goat" with scenarios {
  with_tool(() => {
    scenarios.write_file("old.svg", "{old_picture}\n")
    expect run_command("-o old.svg --tile 10 --counts", input: "Rye,50,46\n")
      == printed_counts("Rye,1,50,46,4,10,5,0\n")
    expect read_file("old.svg") == run_command("--tile 10", input: "Rye,50,46\n").stdout
  })
}

test "--out replaces an earlier picture, though it's longer than the table" with scenarios {
  with_tool(() => {
    expect run_command("in.csv -o old.svg") == CommandResult {}
    expect run_command("-o old.svg", input: "Bap,3,1") == CommandResult {}
    expect read_file("old.svg") == run_command("", input: "Bap,3,1").stdout
  })
}

// ## Output that's lost

test "a picture that can't be saved ends the run with 3, and no counts" with scenarios {
  with_tool(() => {
    expect run_command("-o missing/goat.svg --counts", input: "Rye,30,20\n")
      == refusal(3, `couldn't write the picture: "missing/goat.svg": no such file or folder`)
  })
}

test "whatever fails, the saved picture is the old one or the new one" with scenarios {
  with_tool(() => check_all_or_nothing("in.csv -o old.svg"))
}

test "a reader that goes away ends the tool with 141" with scenarios {
  with_tool(() => {
    process = start_command(each("in.csv", "in.csv --counts"))
    process.close_output()
    expect process.wait_for_exit(1m) == 141
  })
}
