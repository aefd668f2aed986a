// The veins, which branch out from the mountain's heart like the roots of a tree.
import ./grid { Spot, spot_count }

// One cell of a vein. Its sap comes from the segment at the index `feeder`.
pub data Segment { spot: Spot, feeder: Size }

// The first segment is the heart, which feeds itself.
pub type Veins { pub readonly segments: List<Segment> }
  claim @segments.size > 0
  // Every other segment comes after its feeder, so following the feeders leads to the heart.
  claim every index in 1..@segments.size { @segments[index].feeder < index }

pub fn Veins.new(heart: Spot) -> Veins { Veins { segments: [Segment { spot: heart, feeder: 0 }] } }

pub fn Veins.heart(self) -> Spot { @segments[0].spot }

pub fn Veins.index_at(self, spot: Spot) -> Size? {
  @segments.find_where(segment => segment.spot == spot)
}

// Extends a vein to this spot from a neighboring one. Returns false if no vein is next to it.
pub fn Veins.grow(edit self, spot: Spot) -> Bool {
  feeder =
    @segments.find_where(segment => grid.steps_between(segment.spot, spot) == 1) else return false
  @segments.push(Segment { spot, feeder })
  true
}

// Returns whether sap passes directly between these two spots, in either direction.
pub fn Veins.joins(self, one: Spot, other: Spot) -> Bool {
  @segments.any(segment => {
    ends = (segment.spot, @segments[segment.feeder].spot)
    ends == (one, other) or ends == (other, one)
  })
}

pub spec fn Veins.works_at(self, spot: Spot) -> Bool {
  any index in 0..@segments.size { @segments[index].spot == spot }
}

// Returns, for each spot, whether a working vein runs through it.
pub fn Veins.working(self) -> List<Bool> {
  claim result.size == spot_count
  claim every spot in 0..spot_count { result[spot] == @works_at(spot) }

  var is_working = List.filled(spot_count, false)
  for segment in @segments { is_working[segment.spot] = true }
  is_working
}
