// The veins, which branch out from the mountain's heart like the roots of a tree.
must not panic

import bytes { Bytes }
import ./grid { Spot, spot_count }

// An iron clamp is worn once it has held through its night.
pub type Clamp = plain | iron | worn_iron

// The clamps that a miner can set.
pub type NewClamp = Clamp where it is not :worn_iron

// One cell of a vein. Its sap comes from the segment at the index `feeder`.
pub data Segment { spot: Spot, feeder: Size, clamp: Clamp? = none }

pub Segment is Bytes {
  version = 2
  fn upgrade(take old: SegmentV1) -> Segment {
    Segment {
      spot: old.spot,
      feeder: old.feeder,
      clamp: if old.is_pinched { :plain } else { none },
    }
  }
}

// This is how a segment was saved before there were iron clamps, so its names have to stay.
data SegmentV1 { spot: Spot, feeder: Size, is_pinched: Bool = false }
pub SegmentV1 is Bytes

pub type Veins { pub readonly segments: List<Segment> }
  // The first segment is the heart, which feeds itself.
  claim @segments.size > 0 and @segments[0].feeder == 0
  // Every other segment comes after its feeder, so following the feeders leads to the heart.
  claim every index in 1..@segments.size { @segments[index].feeder < index }
  // A vein has no gaps, so sap never jumps from one cell to a distant one.
  claim every index in 1..@segments.size {
    grid.steps_between(@segments[index].spot, @segments[@segments[index].feeder].spot) == 1
  }

pub Veins is Bytes

pub fn Veins.new(heart: Spot) -> Veins { Veins { segments: [Segment { spot: heart, feeder: 0 }] } }

pub fn Veins.heart(self) -> Spot { @segments[0].spot }

pub fn Veins.index_at(self, spot: Spot) -> Size? {
  @segments.find_where(segment => segment.spot == spot)
}

// Extends a vein to this spot from a neighboring one. Returns false if no vein is next to it.
pub fn Veins.grow(edit self, spot: Spot) -> Bool {
  feeder =
    @segments.find_where(segment => grid.steps_between(segment.spot, spot) == 1) else return false
  @segments.push(Segment { spot, feeder })
  true
}

// Returns whether sap passes directly between these two spots, in either direction.
pub fn Veins.joins(self, one: Spot, other: Spot) -> Bool {
  @segments.any(segment => {
    ends = (segment.spot, @segments[segment.feeder].spot)
    ends == (one, other) or ends == (other, one)
  })
}

// Whether the segment at this index has a path to the heart with no clamp on it.
spec fn flows(segments: [Segment], index: Int) -> Bool {
  decreases max(index, 0)

  segment = segments.get(index) else return false
  segment.clamp is none
    and (index == 0 or (segment.feeder < index and flows(segments, segment.feeder)))
}

pub spec fn Veins.works_at(self, spot: Spot) -> Bool {
  any index in 0..@segments.size { @segments[index].spot == spot and flows(@segments, index) }
}

// Whether the path from the heart to the segment at this index includes the spot.
spec fn comes_through(segments: [Segment], index: Int, spot: Spot) -> Bool {
  decreases max(index, 0)

  segment = segments.get(index) else return false
  segment.spot == spot or (segment.feeder < index and comes_through(segments, segment.feeder, spot))
}

// Whether sap gets from the heart to `spot` without passing through `avoided`.
pub spec fn Veins.works_without(self, spot: Spot, avoided: Spot) -> Bool {
  any index in 0..@segments.size {
    @segments[index].spot == spot
      and flows(@segments, index)
      and not comes_through(@segments, index, avoided)
  }
}

// Whether these are the veins of `before`, with one more clamp, at this spot.
pub spec fn Veins.adds_clamp(self, before: Veins, spot: Spot, clamp: Clamp) -> Bool {
  @segments.size == before.segments.size and every index, segment in before.segments {
    @segments[index]
      == if segment.spot == spot and segment.clamp is none {
        Segment { ..segment, clamp }
      } else {
        segment
      }
  }
}

// Returns, for each spot, whether a working vein runs through it.
pub fn Veins.working(self) -> List<Bool> {
  claim result.size == spot_count
  claim every spot in 0..spot_count { result[spot] == @works_at(spot) }

  var is_flowing = List<Bool>()
  for index, segment in @segments {
    invariant is_flowing.size == index
    invariant every earlier in 0..index { is_flowing[earlier] == flows(@segments, earlier) }

    is_flowing.push(segment.clamp is none and (index == 0 or is_flowing[segment.feeder]))
  }

  var is_working = List.filled(spot_count, false)
  for index, segment in @segments {
    if is_flowing[index] { is_working[segment.spot] = true }
  }

  is_working
}

pub fn Veins.clamp_at(self, spot: Spot) -> Clamp? { @segments[try @index_at(spot)].clamp }

// Stops the sap at this spot, and in every branch beyond it.
pub fn Veins.set_clamp(edit self, spot: Spot, clamp: Clamp = :plain) {
  claim @adds_clamp(old self, spot, clamp)

  // A vein dries if its sap came through this spot, and every other one goes on working.
  claim every other in 0..spot_count { @works_at(other) == (old self).works_without(other, spot) }

  // So the clamped cell is dry, and no dry vein starts to work. These two stay because they don't
  // use `works_without`, and would still catch the harm if that had the same slip as the code.
  claim not @works_at(spot)
  claim every other in 0..spot_count {
    if @works_at(other) { (old self).works_at(other) }
  }

  for edit segment in @segments {
    if segment.spot == spot and segment.clamp is none { segment.clamp = clamp }
  }

  prove every index in 0..@segments.size {
    flows(@segments, index)
      == (flows(old @segments, index) and not comes_through(old @segments, index, spot))
  }
}

// Whether these are the veins of `before` at nightfall, when every clamp has slipped except an iron
// one that hasn't had its night.
pub spec fn Veins.is_release_of(self, before: Veins) -> Bool {
  @segments.size == before.segments.size and every index, segment in before.segments {
    @segments[index]
      == Segment { ..segment, clamp: if segment.clamp == :iron { :worn_iron } else { none } }
  }
}

// Lets the clamps slip at the end of a trip.
pub fn Veins.release(edit self) {
  claim @is_release_of(old self)

  // Unless an iron clamp has just been set, sap gets to every cell of every vein.
  claim if every segment in old @segments { segment.clamp != :iron } {
    every segment in @segments { @works_at(segment.spot) }
  }

  for edit segment in @segments {
    segment.clamp = match segment.clamp {
      some(:iron) => :worn_iron
      some(:plain | :worn_iron) | none => none
    }
  }

  prove if every segment in old @segments { segment.clamp != :iron } {
    every index in 0..@segments.size { flows(@segments, index) }
  }
}
