// Calls the old Go module, in legacy/. legacy.go answers the port.
import ./slots { Percent }

pub port Legacy {
  // Returns the checksum of each tester's ID.
  checksums(ids: [Text]) readonly -> List<i32>
    guarded claim result.size == ids.size

  // Returns whether the old arithmetic, with its faults, gives each tester the feature.
  have_feature(ids: [Text], feature: Str, percent: Percent) readonly -> List<Bool>
    guarded claim result.size == ids.size
}
