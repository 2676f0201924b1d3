// Reads the maker's catalog over HTTP.
import json { Json }
import tasks
import web
import ./catalog { Catalog, Page }
import ./chassis { Assembly, Chassis }
import ./job { Repair }
import ./parts { PartNumber }
import ./service { Unavailable, calls_at_once }

data Assemblies is Json { assemblies: List<Assembly> }

// Returns the pages that these repairs lead to, and every part that one of them might use.
pub fn fetch_catalog(api: web.Client, repairs: [Repair]) -> (Catalog, List<PartNumber>) {
  // A 404 is a failure here, so a wrong URL doesn't look like a catalog that lists nothing.
  listed = api.get_json<Assemblies>("/assemblies") catch e {
    fail Unavailable { message: "can't get the catalog's assemblies: {e.operator_message()}" }
  }

  var catalog = Catalog { assemblies: Set.of(listed.assemblies) }
  var numbers = Set<Chassis>(), parts = Set<PartNumber>(), fetched = 0
  for repair in repairs {
    numbers.add(repair.chassis)
    numbers.extend(repair.swapped.values())
    for wanted in repair.parts { parts.add(wanted.part) }
  }

  while fetched < parts.size {
    batch = parts.keys().split_off(fetched)
    fetched = parts.size
    pages =
      tasks.map(batch, max_tasks: calls_at_once, part => fetch_page(api, part, catalog.assemblies))
    for found in pages {
      page = found else continue
      catalog.pages[page.part] = page
      for chassis in numbers {
        for step in catalog.steps_from(page.part, chassis) {
          parts.add(step.to)
          for companion in step.replacement.companions { parts.add(companion.part) }
        }
      }
    }
  }

  (catalog, parts.keys())
}

// Returns none if the catalog says that it doesn't list the part.
fn fetch_page(api: web.Client, part: PartNumber, assemblies: Set<Assembly>) -> Page? {
  page = api.get_json<Page>("/parts/{part}") catch e {
    if e.cause is :missing { return none }
    fail Unavailable { message: "can't get the catalog's page for {part}: {e.operator_message()}" }
  }

  // Some catalogs answer with the latest number, which may not fit this chassis.
  if page.part != part {
    fail Unavailable { message: "the catalog sent its page for {page.part} in place of {part}" }
  }

  // No job could say that such an assembly was swapped.
  if page.assembly is some(assembly) and not assemblies.has(assembly) {
    fail Unavailable { message: "the catalog puts {part} in {assembly}, which it doesn't list" }
  }

  page
}
