// The one request that the controller gets: a batch of waypoints, posted as JSON.
import json { Json, RawJson }
import web
import ./interpolation { Decimals, Degrees, Waypoint, angle_text }
import ./track { UnixMs }

// The angles are JSON numbers that are already written out, so that they keep their trailing zeros.
data SentWaypoint { time_ms: UnixMs, azimuth_deg: RawJson, altitude_deg: RawJson }
data Body { waypoints: List<SentWaypoint> }
Body is Json

fn json_number(angle: Degrees, decimals: Decimals) -> RawJson {
  RawJson.read_json(angle_text(angle, decimals)) else panic("an angle's text is a number")
}

fn body_of(batch: [Waypoint], decimals: Decimals) -> Body {
  claim result.waypoints.size == batch.size and every i, sent in result.waypoints {
    sent.time_ms == batch[i].time_ms
      and identical(sent.azimuth_deg, json_number(batch[i].azimuth_deg, decimals))
      and identical(sent.altitude_deg, json_number(batch[i].altitude_deg, decimals))
  }

  Body {
    waypoints: batch.map(waypoint => SentWaypoint {
      time_ms: waypoint.time_ms,
      azimuth_deg: json_number(waypoint.azimuth_deg, decimals),
      altitude_deg: json_number(waypoint.altitude_deg, decimals),
    }),
  }
}

// With `status_only` the client never repeats a request by itself, which would bypass the limit.
// `truncate_body` makes it wait for slow headers, which may hold a Retry-After.
pub fn post(api: web.Client, batch: [Waypoint], decimals: Decimals) -> web.SendResult {
  claim web.Http.send.calls.size <= 1
  claim last web.Client.send returned answer and identical(answer, result)

  // What's posted is the whole batch, and nothing else.
  claim before web.Client.send(_, _, request) {
    request.method == "POST"
      and request.body is :json(sent)
      and sent == json.encode(body_of(batch, decimals))
  }

  body = json.encode(body_of(batch, decimals))
  request = web.Request {
    method: "POST",
    body: :json(body),
    status_only: true,
    truncate_body: true,
    max_body: 200,
  }

  api.send("/waypoints", request)
}
