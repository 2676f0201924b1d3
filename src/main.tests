// These tests run the real main against a fake catalog and a fake distributor.
import json
import server/scenarios {
  Behavior, CommandResult, FakeResponse, PeerRequest, Peers, checkpoint, peer_address, run_command,
  set_peer, set_peer_behavior, write_file,
}
import ./catalog { Catalog }
import ./parts { PartNumber }
import ./samples { catalog_of, item_of, one_way, serials }
import ./stock { Item }

with scenarios

// A is replaced by B with two X, and X by a part with no page. C only suits later chassis.
shared type Services {
  catalog: Catalog = catalog_of([
    one_way("A", "B", "X*2"),
    one_way("X", "X/2 & up"),
    one_way("B", "C", range: serials(500, 999)),
  ]),
  items: List<Item> = [
    Item { ..item_of("B D", 1, 70_000), sku: "KIT", name: "Hub kit" },
    Item {
      ..item_of("X", 9, 500),
      sku: "NUT",
      name: "Nut",
      contents: [parts.Pieces { part: "X/2 & up", quantity: 1 }],
    },
    item_of("C", 9),
  ],
}

Services is Peers {
  fn respond(edit self, request: PeerRequest) -> FakeResponse {
    expect request.route[0] == "GET"  // Nothing is ever ordered.
    match (request.peer[..], request.route[1..]) {
      ("catalog", ["assemblies"]) => FakeResponse { body: `{"assemblies": ["axle", "engine"]}` }
      ("catalog", ["parts", part]) if @catalog.pages.get(part) is some(page) => {
        FakeResponse { body: json.encode(page) }
      }
      ("distributor", ["stock"]) if request.query.get("part") is some(part) => {
        items = @items.filter(item => item.pieces_of(PartNumber(part)) > 0)
        FakeResponse { body: json.object().put("items", items).finish() }
      }
      else => FakeResponse { status: 404 }
    }
  }
}

with Peers = Services {}

const simba = `{"name": "Simba", "chassis": "J-100", "parts": [{"part": "A", "quantity": 1}, {"part": "D", "quantity": 1}]}`

const simba_report = """
  READY: Simba
    Chassis J-0000100
    Buy
      1 × KIT Hub kit (1 × B, 1 × D)  TZS  70,000
      2 × NUT Nut (1 × X/2 & up)      TZS   1,000
      Total                           TZS  71,000
    Fit
      1 × B Part B, in place of A
        - A is listed for the axle of J-0000100
        - B replaces A on J-0000001 to 0000999, each with 2 × X
          2 × X/2 & up, a companion piece, in place of X
            - X/2 & up replaces X on J-0000001 to 0000999
      1 × D Part D
        - D is listed for the axle of J-0000100
    No spare pieces

  Repairs ready: 1 of 1

  """

fn job_of(repairs: [Str]) -> Text { `{"repairs": [` + repairs.join(", ") + `]}` }

fn with_services(scene: fn()) {
  variables: [Str] = [
    "CATALOG_URL={peer_address("catalog")}",
    "DISTRIBUTOR_URL={peer_address("distributor")}",
  ]
  scenarios.run(
    main,
    autostart: false,
    settings: variables,
    files: [("job", job_of([simba]))],
    scene,
  )
}

test "it traces a repair, and asks only once about each part that could be used" {
  with_services(() => {
    since = checkpoint()
    expect run_command("job") == CommandResult { stdout: simba_report }
    expect since.outgoing_calls("GET /parts").size == 5
    expect since.outgoing_calls("GET /stock").size == 5
    expect run_command("-", input: job_of([simba])).stdout == simba_report
  })
}

test "a kit that's listed under two parts is promised once" {
  with_services(() => {
    run = run_command("-", input: job_of([simba, simba.replace("Simba", "Tembo")]))
    expect run.exit_code == 1 and run.stdout.contains("NOT READY: Tembo")
    expect run.stdout.count("1 × KIT") == 1
  })
}

test "the catalog is followed for a donor's chassis too" {
  with_services(() => {
    swapped =
      simba.replace(`"parts"`, `"swapped": {"axle": "J-500"}, "parts"`).replace(`"D"`, `"B"`)
    run = run_command("-", input: job_of([swapped]))
    expect run.exit_code == 0 and run.stdout.contains("C replaces B on J-0000500 to 0000999")
  })
}

test "whatever fails, nothing but the right report is printed" {
  with_services(() => {
    set_peer(each("catalog", "distributor"), :flaky(30))
    run = simulate(() => run_command("job"))
    match run.exit_code {
      0 => expect run.stdout == simba_report
      // the disk failed
      2 => expect run.stdout == "" and run.stderr.starts_with(`partfit: "job": `)
      3 => expect run.stdout == "" and run.stderr.contains("partfit: can't get the")
      4 => expect simba_report.starts_with(run.stdout)
        and run.stderr.contains("output is incomplete")
      137 | 143 => expect simba_report.starts_with(run.stdout)  // SIGKILL or SIGTERM ended it
      else => panic("it exited with {run.exit_code}")
    }
  })
}

test "a server that fails or talks nonsense never passes for an empty shelf" {
  with_services(() => {
    page = json.encode(Peers.catalog.pages.get("A") else panic("it's listed"))
    kit = json.encode(item_of("B", 1))
    (peer, behavior, message) = each(
      ("catalog", Behavior { response: :status(404) }, "can't get the catalog's assemblies"),
      ("catalog", Behavior { path: "/parts/X", response: :status(503) }, "page for X"),
      (
        "catalog",
        Behavior { path: "/parts/A", body: page.replace("companions", "extras") },
        "companions",
      ),
      (
        "catalog",
        Behavior { path: "/parts/A", body: page.replace("axle", "hub") },
        "puts A in hub",
      ),
      ("catalog", Behavior { path: "/parts/B", body: page }, "page for A in place of B"),
      ("distributor", Behavior { response: :status(404) }, "can't get the distributor's stock"),
      ("distributor", Behavior { body: "<html>" }, "can't get the distributor's stock"),
      ("distributor", Behavior { body: "\{\}" }, "items"),
      (
        "distributor",
        Behavior { body: "\{\"items\": [{kit.replace(`k":1`, `k":-1`)}]\}" },
        "in_stock",
      ),
      (
        "distributor",
        Behavior { body: "\{\"items\": [{kit}, {kit.replace(`y":1`, `y":2`)}]\}" },
        "two lists",
      ),
    )
    set_peer_behavior(peer, behavior)
    run = run_command("job")
    expect run.exit_code == 3 and run.stdout == "" and run.stderr.contains(message)
  })
}

test "a mistake in the job or the settings exits with 2, before any call" {
  with_services(() => {
    write_file("bad", job_of([simba.replace("J-100", "J100")]))
    (command, message) = each(
      ("missing", "no such file"),
      ("bad", "partfit: bad: \"repairs[0].chassis\": must be a series, a dash and a serial number"),
      ("CATALOG_URL= job", "CATALOG_URL"),
      ("DISTRIBUTOR_URL=nonsense job", "DISTRIBUTOR_URL"),
      ("job --max-steps -1", "--max-steps"),
    )
    since = checkpoint()
    run = run_command(command)
    expect run.exit_code == 2 and run.stderr.contains(message)
    expect since.outgoing_calls("GET").is_empty()
  })
}

test "an undecided repair isn't ready" {
  with_services(() => {
    run = run_command("job --max-steps 1")
    expect run.exit_code == 1 and run.stdout.starts_with("UNDECIDED: Simba")
  })
}
