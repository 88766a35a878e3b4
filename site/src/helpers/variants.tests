// The towns that the plain models of My towns and of Save are played with.
import ../plain { Plain }
import ../rules/plan { Plan }
import ../rules/progress { Record }
import ../rules/samples { home }
import ../rules/shelf { Kept }

// A town of a model is Home, with one of two titles and Elm in one of two places.
pub data Variant { is_retitled: Bool, is_moved: Bool }

pub fn Variant.plan(self) -> Plan {
  var plan = Plan { ..home, title: if @is_retitled { "Away" } else { "Home" } }
  if @is_moved { plan.rows[2].site = :on_main(55) }
  plan
}

pub data Owned { id: Int, variant: Variant, starts: List<Int> = [0, 10, 45], won: Int = 1 }

pub fn Owned.plain(self) -> Plain { Plain { ..Plain.of(@variant.plan()), starts: @starts } }

pub fn Owned.kept(self) -> Kept {
  Kept { plan: @variant.plan(), record: Record { starts: @starts, stars: @won } }
}
