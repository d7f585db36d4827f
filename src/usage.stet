// The uses that were logged for one container, set against its latest weighing.
import sql { Row }
import ./amounts { Grams, Weight }
import ./container { Weighing, has_scale_seen }
import ./days { Day }

// What a use comes to after any corrections, and the day of its class.
pub data Use is Row { entry_id: Int, day: Day, grams: Weight }

fn Use.is_weighed(self, latest: Weighing?) -> Bool { has_scale_seen(@entry_id, @day, latest) }

// What was used since the weighing, which can say nothing against it.
pub fn unweighed_g(uses: [Use], latest: Weighing?) -> Grams {
  uses.filter(use => not use.is_weighed(latest)).sum(use => Grams(use.grams))
}
