// The title, the date and the head count.
import ../readings { Date }

pub view Masthead(date: Date) {
  <header class="masthead">
    <h1>"Seventeen Years to Say Hello"</h1>
    <p class="date">
      <strong>"{date.year}"</strong>
      if not readings.is_rushing { <span class="season">{date.season.name}</span> }
    </p>
    <p class="population">"{readings.population.with_commas()} underground"</p>
  </header>
}
