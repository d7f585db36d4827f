// The uses that were logged for one container, set against its latest weighing.
import sql { Row }
import ./amounts { Grams, Weight }
import ./container { Weighing, has_scale_seen }
import ./days { Day }

// What a use comes to after any corrections, and the day of its class.
pub data Use is Row { entry_id: Int, day: Day, grams: Weight }

fn Use.is_weighed(self, latest: Weighing?) -> Bool { has_scale_seen(@entry_id, @day, latest) }

// What was used since the weighing, which can say nothing against it.
pub fn unweighed_g(uses: [Use], latest: Weighing?) -> Grams {
  uses.filter(use => not use.is_weighed(latest)).sum(use => Grams(use.grams))
}

spec fn total(uses: [Use]) -> Int { uses.sum(use => use.grams.units) }

// Shares a container's use among its entries. If a weighing showed that less has gone than was
// logged, nobody knows whose log was wrong. So the uses that it has seen are scaled down alike.
pub fn believed(uses: [Use], latest: Weighing?, used_g: Weight) -> List<Use> {
  require used_g.units <= uses.sum(use => use.grams.units)

  // Not a hundredth of a gram is made or lost, since that can cost a whole jar in a replay.
  claim total(result) == used_g.units

  // Corrections made by older builds can have left less use than the unweighed entries come to.
  later_g = min(unweighed_g(uses, latest), used_g)
  scaled_to(used_g - later_g, uses.filter(use => use.is_weighed(latest)))
    + scaled_to(later_g, uses.filter(use => not use.is_weighed(latest)))
}

fn scaled_to(grams: Weight, uses: [Use]) -> List<Use> {
  claim total(result) == grams.units

  if grams == 0 { return [] }
  shares = Grams(grams).split_by_weights(uses.map(use => use.grams.units))
    else panic("what was used was logged")
  List.filled_by(uses.size, at => Use { ..uses[at], grams: shares[at] })
}
