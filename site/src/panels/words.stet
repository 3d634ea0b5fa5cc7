// How the panels put the world's states and amounts into words.
import ../life/names { name_of }
import ../life/owner { Activity }
import ../life/shore { News }
import ../rules/tide { ticks_per_second }

pub table describe(activity: Activity) -> Str {
  :resting    => "Sealed on its scar"
  :eating     => "Trimming"
  :poaching   => "Poaching"
  :skidding   => "Sent packing"
  :patrolling => "Patrolling"
  :shoving    => "Seeing off a trespasser"
  :homing     => "Hurrying home"
  :lifted     => "Lifted away"
  :dried_out  => "Dried out"
  :starved    => "Starved"
}

pub fn headline(news: News) -> Text {
  match news {
    :dried_out(number) => "{name_of(number)} dried out on the way home."
    :starved(number) => "{name_of(number)} starved."
    :garden_lapsed(number) => "{name_of(number)}'s garden is open rock again."
    :succeeded(number, heir) => "Young {name_of(heir)} has settled where {name_of(number)} lived."
  }
}

pub fn seconds(ticks: Int) -> Text { "{ticks.ceil_div(ticks_per_second)} s" }

// A millimeter of algae on one patch is taken to weigh a milligram.
pub fn milligrams(amount: Int) -> Int { amount / 1000 }

expect seconds(0) == "0 s" and seconds(20) == "1 s" and seconds(21) == "2 s"
