// What a beekeeper can see and write down: one roll for each bee that visits a patch.
import ./calendar { Week, most_workers }
import ./flowers { Flower }

pub const highest_face = 9
pub type Face = Int where 0 <= it <= highest_face

// How many bees reached a patch before this one, in the same week.
pub type Crowd = Int where 0 <= it < most_workers

pub data Roll { week: Week, flower: Flower, crowd: Crowd, face: Face }

// A bee brings home what she rolled, less a drop for each bee that got there first.
pub fn Roll.nectar(self) -> Int {
  claim result == max(0, @face - @crowd)

  if @crowd < @face { @face - @crowd } else { 0 }
}

// A bigger crowd always costs a bee something, unless she had nothing to lose.
pub proof fn crowding_costs(first: Roll, later: Roll) {
  require first.face == later.face and first.crowd < later.crowd
  claim later.nectar() < first.nectar() or later.nectar() == 0
  claim 0 <= later.nectar() <= later.face
}

// The average of one week's rolls at a patch, or none if no bee went there.
pub fn mean_roll(rolls: [Roll], flower: Flower, week: Int) -> F64? {
  visits = rolls.filter(roll => roll.flower == flower and roll.week == week)
  if visits.is_empty() { return none }
  F64(visits.sum(roll => Int(roll.face))) / F64(visits.size)
}
