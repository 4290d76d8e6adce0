// The paper's news of a festival.
import ./rules/festival { Festival }
import ./rules/festival_report

pub view FestivalNews(festival: Festival) {
  <div class="news">
    for line in festival_report.comings_and_goings(festival) { <p>{line}</p> }
    if festival_report.ending(festival) is some(words) {
      <p class="ending">{words}</p>
      <Results festival={festival}/>
    }
  </div>
}

const results_name = "The festival’s nights"

// In a large font the table may have to scroll sideways, so a keyboard can reach its box.
view Results(festival: Festival) {
  <div class="results" role="region" tabindex="0" aria-label={results_name}>
    <table aria-label={results_name}>
      <thead>
        <tr>
          <th scope="col">"Film"</th>
          <th scope="col" class="figure">"Attendance"</th>
          <th scope="col" class="figure">"Stars"</th>
        </tr>
      </thead>
      <tbody>
        for i, night in festival.nights key i {
          <tr>
            <td class="film">{festival_report.film_of(festival, i + 1)}</td>
            <Figure label="Attendance" figure={night.attendance()}/>
            <Figure label="Stars" figure={night.total()}/>
          </tr>
        }
      </tbody>
    </table>
  </div>
}

// The label shows only on a card, which has no headings above it.
view Figure(label: Str, figure: Int) {
  <td class="figure"><small aria-hidden="true">{label}</small><span>"{figure}"</span></td>
}
