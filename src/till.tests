import random
import ./amount
import ./counts
import ./figures { Stall }
import ./picture
import ./query { Filter }
import ./tally

fn by_item() -> Query { Query { by: "item", before: "baked", after: "sold" } }

fn stall(name: Str, row_count: Size, before: Int, after: Int) -> Stall {
  Stall { name, before: amount.one * before, after: amount.one * after, row_count: row_count }
}

test "the columns are found by their trimmed headings, and the others may hold anything" {
  text =
    "\u{feff},,\r\nx,sold\u{a0},x, item,Item,baked\r\n-1,4,\"a,\nb\",Rye,,9\r\n ,\r\n,1,,Rye ,?,2"
  figures = parse(text, by_item())
  expect figures.stalls == [stall("Rye", 2, 11, 5)] and figures.headings == ("baked", "sold")
}

test "a header may be figures, or have a blank heading" {
  query = Query { by: "", before: "2025", after: "2026" }
  expect parse(",2025,2026\nRye,3,1", query).stalls == [stall("Rye", 1, 3, 1)]
}

test "a gain offsets a loss within a stall, and not between stalls" {
  stalls = parse("item,baked,sold\nBun,30,15\nBun,20,25\nRye,1,90", by_item()).stalls
  expect stalls.map(each => each.loss()) == [10 * amount.one, 0]
}

test "stalls are in order of code points, and not of case, accents or UTF-16" {
  names: List<Text> = ["10", "9", "Rye", "Rye bun", "e\u{301}", "rye", "é", "\u{ff21}", "🍞"]
  text = "item,baked,sold\n" + names.reversed().map(name => "{name},1,0\n").join("")
  expect parse(text, by_item()).stalls.map(each => each.name) == names
}

fn complaint(text: Str) -> Text {
  _ = parse(text.replace("MOST", "1000000000000000000"), by_item()) catch e { return e.message }
  "accepted"
}

test complaint {
  ",,\n"                                     => `the table is empty, so it has no "item"`
  "item,baked,Sold\nRye,3,1"                 => `the header has no "sold"`
  "item,baked,sold, item\nRye,3,1,Rye"       => `the header has "item" more than once`
  "item,baked,sold\n,,\n"                    => "no row counts"
  "item,baked,sold,note\nRye,3,1"            => "line 2: expected 4 cells, as in the header, but found 3"
  "item,baked,sold\nRye,3,1,"                => "line 2: expected 3 cells, as in the header, but found 4"
  "\nitem,baked,sold\n\"a\nb\",3,1\n\n ,3,1" => "line 6: the row has no name"
  "item,baked,sold\nRye,3,-1\n\""            => `line 2: "-1" is negative`
  "item,baked,sold\nRye,N/A,N/A"             => `line 2: "N/A" isn't a number such as 1200 or 12.5`
  "item,baked,sold\nRye,3,1\n\"Bun,3,1"      => "line 3: a quote isn't closed"
  "item,baked,sold\na,MOST,MOST\nb,0,MOST\na,0,0" => "accepted"
  "item,baked,sold\na,MOST,0\nb,0.1,0"       => "line 3: the first amounts add up to more than 10^18"
  "item,baked,sold\na,MOST,0\na,0.1,0"       => "line 3: the first amounts add up to more than 10^18"
  "item,baked,sold\na,0,MOST\na,0,0.1"       => "line 3: this name's second amounts add up to more than 10^18"
}

const shops = "shop,item,baked,sold\nNorth,a,1,0\nNorth,b,1,0\nSouth,c,1,0\nEast,d,1,0\n,,,\n"

// Returns the names of the stalls, or else the refusal.
fn left_by(only: Str, skip: Str, text: Str = shops) -> Text {
  filters =
    only.words().map(word => Filter(:only, word)) + skip.words().map(word => Filter(:skip, word))
  figures = parse(text, Query { ..by_item(), filters }) catch e { return e.message }
  figures.stalls.map(each => each.name).join(" ")
}

test "a row needs one --only for each heading, and no --skip" {
  expect left_by("shop=North shop=South", "") == "a b c"
  expect left_by("shop=North item=b shop=South item=d", "") == "b"
  expect left_by("shop=North", "item=a item=d") == "b"
  expect left_by("shop=* shop=North shop=North", "shop=N*") == "c d"
  expect left_by("shop=North item=c", "") == "no row counts"
  expect left_by("item=a", "item=a") == "no row counts"
}

test "each filter has to match a row by itself, and not just the header or a blank one" {
  expect left_by("shop=North shop=Suoth", "") == "no row matches --only shop=Suoth"
  expect left_by("", "item=item shop=") == "no row matches --skip item=item, or --skip shop="
}

test "a filter's heading has to be there once" {
  expect left_by("", "Shop=North") == `the header has no "Shop"`
  expect left_by("x=1", "", "x,item,baked,sold,x\n1,a,1,0,1") == `the header has "x" more than once`
}

test "a row that's left out needs no name or amounts, but does need its cells" {
  expect left_by("", "shop=West", shops + "West,,closed,-1") == "a b c d"
  expect left_by("", "shop=West", shops + "West,e,1000000000000000000,0") == "a b c d"
  expect left_by("", "shop=West", shops + "West,closed")
    == "line 7: expected 4 cells, as in the header, but found 2"
}

table Word | cell: Str     | meant: Str {
  rye      | "Rye"         | "Rye"
  padded   | " Rye\u{a0}"  | "Rye"
  longer   | `"Rye, dark"` | "Rye, dark"
  lower    | "rye"         | "rye"
}

// The amounts are in tenths.
data Entry { shop: Word, item: Word, baked: u8, sold: u8 }
data Wish { is_skip: Bool, is_of_shop: Bool, word: Word, has_star: Bool }
type Entries = List<Entry> where 1 <= it.size <= 12
type Wishes = List<Wish> where it.size <= 3

fn Wish.is_met_by(self, entry: Entry) -> Bool {
  found = if @is_of_shop { entry.shop.meant } else { entry.item.meant }
  found == @word.meant or (@has_star and found.starts_with(@word.meant))
}

fn Wish.filter(self) -> Filter {
  heading = if @is_of_shop { "shop" } else { "item" }
  Filter(
    if @is_skip { :skip } else { :only },
    "{heading}={@word.meant}{if @has_star { "*" } else { "" }}",
  )
}

fn summed(entries: [Entry], wishes: [Wish]) -> Figures {
  lines = entries.map(entry => {
    "{entry.sold / 10}.{entry.sold % 10},{entry.item.cell},{entry.shop.cell},{entry.baked / 10}.{entry.baked % 10}\n"
  })

  parse("sold,item,shop,baked\n" + lines.join(""), Query {
    ..by_item(),
    filters: wishes.map(wish => wish.filter()),
  })
}

// A slow model of README.md's "A till's export". It has no stalls for an export that's refused.
fn summed_by_hand(entries: [Entry], wishes: [Wish]) -> List<Stall> {
  if wishes.any(wish => not entries.any(entry => wish.is_met_by(entry))) { return [] }

  var left = entries.filter(entry => not wishes.any(wish => wish.is_skip and wish.is_met_by(entry)))
  for is_of_shop in [true, false] {
    only = wishes.filter(wish => not wish.is_skip and wish.is_of_shop == is_of_shop)
    if only.size > 0 {
      left.retain(entry => only.any(wish => wish.is_met_by(entry)))
    }
  }

  tenth = amount.one / 10
  stalls = ["Rye", "Rye, dark", "rye"].map(name => {
    own = left.filter(entry => entry.item.meant == name)
    Stall {
      name,
      before: tenth * own.sum(entry => Int(entry.baked)),
      after: tenth * own.sum(entry => Int(entry.sold)),
      row_count: own.size,
    }
  })

  stalls.filter(each => each.row_count > 0)
}

test "an export is summed, or refused, as it would be by hand" (entries: Entries, wishes: Wishes) {
  expected = summed_by_hand(entries, wishes)
  if expected.is_empty() {
    expect summed(entries, wishes) fails Unreadable { .. }
  } else {
    figures = summed(entries, wishes)
    expect figures.stalls == expected and figures.export_rows == entries.size
  }
}

fn picture_and_counts(entries: [Entry]) -> (Text, Text) {
  figures = summed(entries, [])
  worth = tally.choose_worth(figures.stalls) * 50
  (picture.draw(figures, worth), counts.write(figures.stalls, worth))
}

test "reordering the rows changes neither the picture nor the counts" (
  entries: Entries,
  seed: u64,
) {
  var shuffled = copy entries, rng = random.new(seed)
  rng.shuffle(edit shuffled)
  expect picture_and_counts(shuffled) == picture_and_counts(entries)
}
