// Grooms a model dog by following the printed card, and compares its coat with what the spec asks
// for. The model calls nothing of the program's but main.
import server/scenarios { run_command }
import ./main

// A region's path starts with the paths of the regions around it.
table Area | path: Str | parent: Str {
  dog      | "d"       | ""
  head     | "dh"      | "dog"
  leg      | "dl"      | "dog"
  ear      | "dhe"     | "head"
  paw      | "dlp"     | "leg"
  knee     | "dlk"     | "leg"
  toe      | "dlpt"    | "paw"
}

// Lengths are in tenths of a millimeter. Two guards tie, and one minimum is exactly their length.
table Comb | written: Str | tenths: Int {
  short    | "3 mm"       | 30
  blue     | "1/2 in"     | 127
  steel    | "12.7 mm"    | 127
  long     | "2.5 cm"     | 250
}

table Minimum | written: Str | tenths: Int {
  low         | "2 mm"       | 20
  exact       | "1.27 cm"    | 127
  high        | "12.8 mm"    | 128
}

type Order = clip(Area, Comb) | leave(Area) | protect(Area, Minimum)

const full_coat = 1000

fn Area.contains(self, other: Area) -> Bool { other.path.starts_with(@path) }

fn declarations() -> Text {
  guards = Comb.all.map(comb => "guard {comb.name}: {comb.written}\n")
  regions = Area.all[1..].map(area => "region {area.name} in {area.parent}\n")
  "{guards.join("")}region dog\n{regions.join("")}"
}

// Each order is a layer of its own, so order n, from 0, is on line 2n + 2.
fn notes(orders: [Order]) -> Text {
  orders
    .map(order => match order {
      :clip(area, comb) => "layer next\nclip {area.name}: {comb.name}\n"
      :leave(area) => "layer next\nleave {area.name}\n"
      :protect(area, minimum) => "layer next\nprotect {area.name}: {minimum.written}\n"
    })
    .join("")
}

// The most specific order decides, and among those the latest. Returns its position and its comb.
fn deciding_comb(orders: [Order], area: Area) -> (Int, Comb)? {
  var depth = 0
  var decided: (Int, Comb)? = none
  for at, order in orders {
    (named, comb): (Area, (Int, Comb)?) = match order {
      :clip(named, comb) => (named, (at, comb))
      :leave(named) => (named, none)
      :protect(_, _) => continue
    }

    if named.contains(area) and named.path.size >= depth {
      depth = named.path.size
      decided = comb
    }
  }

  decided
}

// The line numbers of each choice and protection that conflict.
fn conflicting_lines(orders: [Order]) -> Set<(Int, Int)> {
  var pairs = Set<(Int, Int)>()
  for area in Area.all {
    (chosen_at, comb) = deciding_comb(orders, area) else continue
    for at, order in orders {
      if order is :protect(named, minimum)
          and named.contains(area)
          and comb.tenths < minimum.tenths {
        _ = pairs.add((2 * chosen_at + 2, 2 * at + 2))
      }
    }
  }

  pairs
}

fn quoted_lines(message: Str) -> Set<(Int, Int)> {
  numbers =
    message.lines().filter_map(line => (try line.strip_prefix("  notes:")).cut(':').0.to_int())
  Set.of(numbers.chunks(2).map(pair => (pair[0], pair[1])))
}

data Stroke { comb: Comb, area: Area, avoided: List<Area> }

fn read_card(card: Str) -> List<Stroke> {
  var strokes = List<Stroke>(), combs = List<Comb>()
  for line in card.lines() {
    match line.words().list()[..] {
      ["Guard", name, ..] => combs.push(Comb.from_name(name) else panic("an unknown guard"))
      ["[", "]", _, "Clip", name] =>
        strokes.push(Stroke { comb: combs[combs.size - 1], area: area_named(name), avoided: [] })
      ["steer", "around", name, ..] => strokes[strokes.size - 1].avoided.push(area_named(name))
      else => {}
    }
  }

  expect Set.of(combs).size == combs.size
  expect combs.map(comb => -comb.tenths).is_sorted()
  strokes
}

fn area_named(name: Str) -> Area { Area.from_name(name) else panic("an unknown region") }

fn check_coat(orders: [Order], card: Str) {
  strokes = read_card(card)
  for area in Area.all {
    var coat = full_coat
    var last: (Int, Comb)? = none
    for at, stroke in strokes {
      if stroke.area.contains(area) and not stroke.avoided.any(avoided => avoided.contains(area)) {
        coat = min(coat, stroke.comb.tenths)
        last = (at + 1, stroke.comb)
      }
    }

    wanted = deciding_comb(orders, area).map(decided => decided.1)
    expect last.map(finish => finish.1) == wanted
    expect coat == (wanted?.tenths else full_coat)

    var minimums = List<Minimum>()
    for order in orders {
      if order is :protect(named, minimum) and named.contains(area) { minimums.push(minimum) }
    }

    expect minimums.all(minimum => coat >= minimum.tenths)

    // The region's row in the table says what happened to it.
    ending = if last is some((number, comb)) { "{comb.written} {number}" } else { "uncut -" }
    row = "{area.name} {ending} {minimums.max_by(minimum => minimum.tenths)?.written else "-"} "
    expect card.lines().any(line => line.words().list().join(" ").starts_with(row))
  }
}

fn groom(orders: [Order]) {
  salon = declarations()
  layers = notes(orders)
  scenarios.run(
    main.main,
    autostart: false,
    files: [("salon", salon.bytes), ("notes", layers.bytes)],
    () => {
      result = run_command("salon notes")
      conflicts = conflicting_lines(orders)
      expect quoted_lines(result.stderr) == conflicts
      if conflicts.is_empty() {
        expect result.exit_code == 0 and result.stderr == ""
        check_coat(orders, result.stdout)
      } else {
        expect result.exit_code == 1 and result.stdout == ""
      }
    },
  )
}

test "any orders give the right coat, or the right conflicts" (orders: List<Order>) with scenarios {
  groom(orders)
}

// Long lists of orders nearly always conflict, so this drops the protections that do.
test "orders with no conflict give the right coat" (orders: List<Order>) with scenarios {
  broken = conflicting_lines(orders).map(pair => pair.1)
  var kept = List<Order>()
  for at, order in orders {
    if not broken.has(2 * at + 2) { kept.push(order) }
  }

  groom(kept)
}
