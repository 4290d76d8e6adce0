// The guest list says what everyone likes, and how they're getting on.
import ./cinema
import ./portrait { Portrait }
import ./rules/reaction { reaction_of }
import ./rules/villagers { villagers }
import ./rules/wording

pub view Guests() {
  <section aria-labelledby="guests">
    <h2 id="guests">"Who’s coming tonight"</h2>
    <ul>
      for seat in 0..villagers.size { <Guest seat={seat}/> }
    </ul>
  </section>
}

view Guest(seat: Int) {
  live villager = villagers[seat]
  live reaction = reaction_of(cinema.show.audience[seat])

  <li class.gone={@reaction == :gone}>
    <Portrait villager={@villager} face={@reaction.face}/>
    <h3>
      {@villager.name}
      if cinema.phase != :waiting {
        <small class.unhappy={@reaction.is_unhappy()}>{@reaction.status}</small>
      }
    </h3>
    <p>{wording.describe(@villager.tastes)}</p>
  </li>
}
