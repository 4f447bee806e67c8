// Says in words what the picture is showing.
import ../readings { Situation }

table headline(situation: Situation) -> Str {
  :no_graphite   => "There's no graphite yet"
  :full          => "The battery is full"
  :full_and_worn => "The battery is full too soon"
  :gentle        => "Charging gently"
  :rushing       => "Only the skins are filling"
  :plating       => "Metal is plating"
  :cold_plating  => "The cold is plating metal"
  :held_back     => "Too much metal has plated"
  :throttled     => "The charger has to slow down"
  :topping_off   => "Nearly full"
  :slipping      => "The gauge is slipping back"
  :rebounding    => "The gauge is creeping up"
  :settled       => "All is still"
  :out_of_reach  => "The gauge is still wrong"
  :draining      => "Running a lamp"
  :dying         => "Lithium is dying"
  :spent         => "The skins are empty"
  :empty         => "The battery is empty"
}

table explanation(situation: Situation) -> Str {
  :no_graphite   => "Draw some grains, so that the lithium has somewhere to go."
  :full          => "The graphite and any metal on it add up to all that the graphite could hold, so the charger has stopped."
  :full_and_worn => "Dead lithium takes up part of what it could hold, so the charger has stopped early. That's why an old phone runs out sooner."
  :gentle        => "Lithium has time to seep inward, so each grain fills almost as a whole."
  :rushing       => "Lithium crosses the liquid far faster than it seeps into graphite. The gauge only feels the skins, so it runs ahead."
  :plating       => "The skins are nearly full, which slows the charger. Where lithium still arrives faster than a skin can take it, the excess piles up as silver metal."
  :cold_plating  => "A cold skin can take only half as much, and the charger doesn't ease off, so the excess piles up as silver metal. That's why winter is no time to rush."
  :held_back     => "So much metal has plated that the charger has cut back. It sends each skin only what it can take, so the graphite still fills, but slowly."
  :throttled     => "The skins are full, though the cores aren't. More can only go in as fast as it seeps inward."
  :topping_off   => "The last of the room is deep in the largest grains, so the current dwindles to a trickle."
  :slipping      => "Nothing is leaking. Lithium is sinking from the skins into the cores, where the gauge can't feel it."
  :rebounding    => "Lithium is seeping back into the skins, from the cores or from any metal on them. That's why a dead phone can wake up again."
  :settled       => "Skins and cores have evened out, so the gauge is about right."
  :out_of_reach  => "Some graphite is sealed off or buried too deep for the gauge to feel. Try cutting a channel to it."
  :draining      => "Lithium leaves the skins first, and crosses back to the cathode."
  :dying         => "A drain takes the plated metal first, and the whiskers snap off as they thin. What breaks away is dead for good. A rest would have let it soak in."
  :spent         => "The lamp dims, since whatever is left has to seep out from the cores."
  :empty         => "There's no lithium in the graphite, so there's nothing to light the lamp. Charge it first."
}

pub view Narrator(situation: Situation) {
  <section
    class="narrator"
    class.alarm={situation is :plating | :cold_plating | :dying}
    role="status"
  >
    <h2>{headline(situation)}</h2>
    <p>{explanation(situation)}</p>
  </section>
}
