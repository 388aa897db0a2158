// The routes for the cap and the forecasts.
import error
import json { Json }
import server/http { Request, Response, SignedIn }
import server/verbs { Verbs }
import ./access
import ./left_out
import ./outlook { Cap, Forecast, Trading }
import ./units { Season }

pub fn add_routes(edit router: http.Router<Text>) {
  router.read("GET /cap", show_cap)

  // allow(mass-assignment): finance sets every field of the cap
  router.write("PUT /cap", set_cap)
  router.read("GET /forecasts", list_forecasts)

  // allow(mass-assignment): finance sets every field of a forecast
  router.write("PUT /forecasts/:season", set_forecast)
}

fn show_cap(caller: SignedIn<Text>, request: Request) -> Cap {
  cap = access.view(caller, request, state => error.found(state.cap))
  Cap { ..cap, seasons_down: cap.seasons_down.sorted(), current_month: cap.first_open_month() }
}

fn set_cap(
  caller: SignedIn<Text>,
  request: Request,
  body: http.Later<json.Doc>,
  cap: Cap,
) -> Response {
  access.change(caller, request, (state, tx) => {
    access.permit(state, tx.user_id, :keep_books)
    if state.cap is some(was) {
      left_out.refuse_erasure(at_stake(was, cap.current_season), cap, body.read())
    }

    state.cap = cap
    http.empty(204)
  })
}

// What a cap for this season could erase. With no month it's in July, and that loses nothing if it
// was July already, or the season has changed.
fn at_stake(was: Cap, season: Season) -> Cap {
  has_closed_months = season == was.current_season and was.first_open_month().month != 7
  if has_closed_months { was } else { Cap { ..was, current_month: none } }
}

data SeasonForecast { season: Int, staying_up: Trading?, relegated: Trading? }
data Forecasts is Json { forecasts: List<SeasonForecast> }

fn list_forecasts(caller: SignedIn<Text>, request: Request) -> Forecasts {
  access.view(caller, request, state => {
    forecasts = state.forecasts.all()
      .to_list()
      .map(((season, Forecast { staying_up, relegated })) => {
        SeasonForecast { season, staying_up, relegated }
      })

    Forecasts { forecasts }
  })
}

fn set_forecast(
  caller: SignedIn<Text>,
  request: Request,
  season: Season,
  forecast: Forecast,
) -> Response {
  access.change(caller, request, (state, tx) => {
    access.permit(state, tx.user_id, :keep_books)
    state.forecasts.put(season, forecast)
    http.empty(204)
  })
}
