// The job file, in which the workshop lists its repairs, the most urgent first.
import json { Json }
import ./chassis { Assembly, Chassis, Vehicle }
import ./parts { PartNumber, Quantity }

// `assembly` says where a part goes if the catalog doesn't, as for a bolt or a bearing.
pub data Wanted { part: PartNumber, quantity: Quantity, assembly: Assembly? = none }

pub data Repair {
  name: Text where not it.is_blank(), "can't be blank",
  chassis: Chassis,
  swapped: Map<Assembly, Chassis> = Map(),
  parts: List<Wanted> where not it.is_empty(), "can't be empty",
}

pub fn Repair.vehicle(self) -> Vehicle { Vehicle { chassis: @chassis, swapped: @swapped } }

data Job { repairs: List<Repair> }
Job is Json

pub type BadJob { pub readonly reason: Text }

// Unknown fields are refused, since a misspelled "swapped" would otherwise hide a swap.
pub fn read_repairs(source: [u8]) -> List<Repair> {
  job = json.decode_strict<Job>(source) catch e { fail BadJob { reason: "{e}" } }
  var names = Set<Text>()
  for repair in job.repairs {
    if names.has(repair.name) {
      fail BadJob { reason: "two repairs are named {repair.name}" }
    }

    names.add(repair.name)
  }

  job.repairs
}
