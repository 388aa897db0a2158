// The route that shows the club's real headroom, and the figures behind it.
import json { Json }
import server/http { Request, SignedIn }
import server/verbs { Verbs }
import ./access
import ./outlook { Outlook, Scenario }
import ./player { Costs }

pub fn add_routes(edit router: http.Router<Text>) { router.read("GET /headroom", show) }

// A headroom or a loss is null if a forecast is missing.
data Standing { permitted_loss: Int, headroom: Int? }
Standing is Json { writes_null = true }

data SeasonLine { season: Int, squad: Costs, loss_staying_up: Int?, loss_relegated: Int? }
SeasonLine is Json { writes_null = true }

data PeriodLine { first_season: Int, last_season: Int, staying_up: Standing, relegated: Standing }
data Report is Json { periods: List<PeriodLine>, seasons: List<SeasonLine> }

// Lists the periods from the one that ends this season to the one that ends with the last forecast.
fn show(caller: SignedIn<Text>, request: Request) -> Report {
  access.view(caller, request, state => {
    books = state.books()
    (cap, outlook) = (books.cap, books.outlook())
    var last: Int = cap.current_season, report = Report { periods: [], seasons: [] }
    for season, _ in books.forecasts { last = max(last, season) }

    for period in cap.current_season..=last {
      report.periods.push(PeriodLine {
        first_season: cap.period_start(period),
        last_season: period,
        staying_up: standing(outlook, period, :staying_up),
        relegated: standing(outlook, period, :relegated),
      })
    }

    for season in cap.period_start(cap.current_season)..=last {
      report.seasons.push(SeasonLine {
        season,
        squad: outlook.squad_costs(season),
        loss_staying_up: outlook.season_loss(season, :staying_up),
        loss_relegated: outlook.season_loss(season, :relegated),
      })
    }

    report
  })
}

fn standing(outlook: Outlook, period: Int, scenario: Scenario) -> Standing {
  Standing {
    permitted_loss: outlook.permitted_loss(period, scenario),
    headroom: outlook.headroom(period, scenario),
  }
}
