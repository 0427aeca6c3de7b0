// The book's page for each regular, which sums up every morning so far.
import ../art/plumage { Portrait }
import ../field_guide { species }
import ../rules/birds { Bird }
import ../rules/journal { Journal }
import ../rules/profile { Profile }

pub view Regulars(book: Journal) {
  <ul class="profiles">
    for bird in Bird.all.reversed() { <Card bird={bird} book={book}/> }
  </ul>
}

view Card(bird: Bird, book: Journal) {
  profile = Profile(book, bird)

  <li class="profile {bird.name}">
    <header>
      <Portrait bird={bird}/>
      <div><h3>{bird.label}</h3><small>{species(bird)}</small></div>
    </header>
    if profile.visits == 0 {
      <p class="unseen">"Hasn't been to a feeder yet."</p>
    } else {
      <dl>
        <dt>"Breakfasts"</dt><dd>"{profile.breakfasts} of {book.days().size}"</dd>
        <dt>"Visits"</dt><dd>{profile.visits.with_commas()}</dd>
        <dt>"Favorite seed"</dt><dd>{profile.favorite_seed?.label else "None yet"}</dd>
        <dt>"Favorite feeder"</dt><dd>{profile.favorite_style?.label else "None yet"}</dd>
        <dt>"Gives way most to"</dt><dd>{profile.nemesis?.label else "Nobody"}</dd>
      </dl>
    }
  </li>
}
