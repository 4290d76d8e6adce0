// The paper's news of a festival.
import fields
import extra/data_table
import ./rules/festival { Festival }
import ./rules/festival_report
import ./rules/studio { compose }

data Result { film: Text, attendance: Int, stars: Int }
Result is fields.Fields

pub view FestivalNews(festival: Festival) {
  <div class="news">
    for line in festival_report.comings_and_goings(festival) { <p>{line}</p> }
    if festival_report.ending(festival) is some(words) {
      <p class="ending">{words}</p>
      <Results festival={festival}/>
    }
  </div>
}

view Results(festival: Festival) {
  live rows = List.filled_by(festival.nights.size, i => result_of(festival, i))
  live columns = [
    data_table.column("film", "Film", sortable: false),
    data_table.column("attendance", "Attendance", sortable: false, numeric: true),
    data_table.column("stars", "Stars", sortable: false, numeric: true),
  ]
  live table = data_table.table(@rows, row => row.film, @columns)

  <data_table.Table table={@table} label="The festival’s nights"/>
}

fn result_of(festival: Festival, index: Int) -> Result {
  night = festival.nights[index]
  (number, length) = festival.film_for(index + 1)
  Result {
    film: "Night {index + 1}: “{compose(number, length).title}”, {length.name} No. {number}",
    attendance: night.attendance(),
    stars: night.total(),
  }
}
