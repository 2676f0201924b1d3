// Writes a plan for the workshop to read.
import printf
import unicode
import ./audit
import ./catalog { Catalog, Misfit, Need, Step }
import ./chassis { Vehicle }
import ./job { Repair }
import ./ledger { Basket }
import ./parts { PartNumber, Pieces }
import ./plan { Obstacle, Plan }
import ./routes { Route, Routes }
import ./stock { Stock }
import ./supply { Demand, Fit }
import ./thrift

type Writer { repairs: [Repair], catalog: read Catalog, stock: read Stock, text: Text = "" }

pub fn write_report(repairs: [Repair], plan: Plan, catalog: Catalog, stock: Stock) -> Text {
  var writer = Writer { repairs, catalog, stock }
  for at, repair in repairs {
    match plan.verdicts[at] {
      :ready(fits) => {
        writer.heading("READY", repair)
        writer.shopping_list(plan.ledger.baskets[at])
        writer.reasons(fits, repair.vehicle())
        writer.spares(fits, plan.ledger.baskets[at])
      }
      :blocked(obstacles) => {
        writer.heading("NOT READY", repair)
        for obstacle in obstacles { writer.obstacle(obstacle, repair.vehicle(), plan.routes[at]) }
      }
      :undecided => {
        writer.heading("UNDECIDED", repair)
        writer.line(
          1,
          "There were too many combinations to try. A higher --max-steps may settle it.",
        )
      }
    }

    writer.line(0, "")
  }

  writer.line(0, "Repairs ready: {plan.ready_count()} of {repairs.size}")
  take writer.text
}

// Names come from other people's servers, so they're kept from adding lines or terminal codes.
fn Writer.line(edit self, indent: Size, text: Str) {
  @text.add("{"  ".repeat(indent)}{printf.replace_control_chars(text)}\n")
}

fn Writer.named(self, part: PartNumber) -> Text {
  if @catalog.pages.get(part) is some(page) { "{part} {page.name}" } else { Text(part) }
}

fn listed(pieces: [Pieces]) -> Text {
  pieces.map(each => "{each.quantity} × {each.part}").join(", ")
}

fn Writer.heading(edit self, status: Str, repair: Repair) {
  @line(0, "{status}: {repair.name}")
  swaps = repair.swapped.map((assembly, donor) => ", {assembly} from {donor}")
  @line(1, "Chassis {repair.chassis}{swaps.join("")}")
}

// ## A repair that's ready

fn Writer.shopping_list(edit self, basket: Basket) {
  var rows = List<List<Text>>()
  for sku, units in basket {
    item = @stock.item(sku)
    label = printf.replace_control_chars("{units} × {sku} {item.name} ({listed(item.contents)})")
    rows.push([label, "TZS", (units * item.price).with_commas()])
  }

  rows.push(["Total", "TZS", "{thrift.cost_of(basket, @stock)}".with_commas()])
  @line(1, "Buy")
  for row in unicode.format_table(rows, [:left, :left, :right]).lines() { @line(2, row) }
}

fn Writer.reasons(edit self, fits: [Fit], vehicle: Vehicle) {
  @line(1, "Fit")
  for fit in fits {
    role = if fit.depth > 0 { ", a companion piece" } else { "" }
    instead = if fit.steps.is_empty() { "" } else { ", in place of {fit.need.part}" }
    @line(2 + 2 * fit.depth, "{fit.count} × {@named(fit.part)}{role}{instead}")

    // A companion's reason is the step above it that calls for it.
    indent = 3 + 2 * fit.depth
    if fit.depth == 0 {
      chassis = vehicle.chassis_for(fit.need.assembly)
      place = if fit.need.assembly is some(assembly) { "the {assembly} of " } else { "" }
      @line(indent, "- {fit.need.part} is listed for {place}{chassis}")
    }

    for step in fit.steps { @line(indent, "- {reason_for(step)}") }
  }
}

fn reason_for(step: Step) -> Text {
  entry = step.replacement
  relation = if entry.is_two_way { "interchanges with" } else { "replaces" }
  extras = if entry.companions.is_empty() { "" } else { ", each with {listed(entry.companions)}" }
  "{step.to} {relation} {step.from} on {entry.range}{extras}"
}

fn Writer.spares(edit self, fits: [Fit], basket: Basket) {
  spare = audit.spare_pieces(fits, basket, @stock).filter((_, count) => count > 0)
  @line(1, if spare.is_empty() { "No spare pieces" } else { "Spare" })
  for part, count in spare { @line(2, "{count} × {@named(part)}") }
}

// ## A repair that isn't

fn Writer.obstacle(edit self, obstacle: Obstacle, vehicle: Vehicle, routes: Routes) {
  match obstacle {
    :unknown_swap(assembly) => @line(1, "Check the swap: {@unknown(assembly)}")
    :misfit(wanted, misfit) => @line(1, "Can't trace {@named(wanted.part)}: {@misfit(misfit)}")
    :out_of_stock(demand) => {
      @line(1, "Too little stock for {@wanted(demand)}")
      @choices([demand], vehicle, routes)
    }
    :too_few_for_all(demands) => {
      @line(1, "Too little stock for all of {demands.map(demand => @wanted(demand)).join(" and ")}")
      @choices(demands, vehicle, routes)
    }
    :promised(demands, rivals) => {
      @line(
        1,
        "Earlier repairs need the stock for {demands.map(demand => @wanted(demand)).join(" and ")}",
      )
      for rival in rivals { @line(2, "Promised to: {@repairs[rival].name}") }
      @choices(demands, vehicle, routes)
    }
  }
}

fn Writer.wanted(self, demand: Demand) -> Text { "{demand.count} × {@named(demand.need.part)}" }

fn Writer.unknown(self, assembly: Str) -> Text {
  "the catalog has no assembly named {assembly}, only {@catalog.assemblies.keys().join(", ")}"
}

fn Writer.misfit(self, misfit: Misfit) -> Text {
  match misfit {
    :unlisted => "the catalog doesn't list it"
    :unknown_assembly(assembly) => @unknown(assembly)
    :belongs_in(assembly) => "the catalog puts it in the {assembly}"
    :assembly_not_given => "it's a general part and something was swapped, so give its \"assembly\""
    :not_for_chassis(chassis, ranges) => {
      others = ranges.map(range => "{range}").join(" and ")
      "it isn't listed for {chassis}{if ranges.is_empty() { "" } else { ", only for {others}" }}"
    }
  }
}

// Lists each part that would meet these demands, and then the same for the companions of those
// that are in stock, so that the workshop can see what to hunt for elsewhere.
fn Writer.choices(edit self, demands: [Demand], vehicle: Vehicle, routes: Routes) {
  var needs = List<Need>(), shown = 0
  for demand in demands { needs.push_unique(demand.need) }
  wanted_count = needs.size
  while shown < needs.size {
    need = needs[shown]
    @line(2, "For {if shown < wanted_count { "" } else { "the companion " }}{@named(need.part)}")
    own = routes.get(need) else panic("every need of a repair was traced")
    for route in own {
      @line(3, "- {@choice(route)}")
      if @stock.pieces_of(route.part) == 0 { continue }
      for companion, _ in route.companions { needs.push_unique(companion) }
    }

    @passed_over(need, own, vehicle)
    shown += 1
  }
}

fn Writer.choice(self, route: Route) -> Text {
  companions = route.companions.map((need, count) => "{count} × {need.part}").join(", ")
  extras = if companions.is_empty() { "" } else { ", each with {companions}" }
  "{route.part}{extras}: {@stock.pieces_of(route.part)} in stock"
}

// Warns of parts that the catalog mentions but that don't fit, since a dealer may well offer one.
fn Writer.passed_over(edit self, need: Need, routes: [Route], vehicle: Vehicle) {
  chassis = vehicle.chassis_for(need.assembly)
  usable = Set.of(routes.map(route => route.part))
  for part in usable {
    page = @catalog.pages.get(part) else continue
    for entry in page.replacements {
      other = if entry.old_part == part { entry.new_part } else { entry.old_part }
      if usable.has(other) { continue }
      if entry.old_part == part or entry.is_two_way {
        @line(3, "- not {other}: it replaces {part} on {entry.range}, and this is {chassis}")
      } else {
        @line(3, "- not {other}: {part} replaces it, but only one way")
      }
    }
  }
}
