// The route by which a member reads their notices.
import json { Json }
import time { Timestamp }
import server/http { Request, SignedIn }
import server/verbs { Verbs }
import ./access
import ./calendar
import ./notices { Kind }
import ./paging { PageQuery }
import ./state { database }

pub fn add_routes(edit router: http.Router<Text>) { router.read("GET /notices", list) }

data NoticeView is Json {
  number: Int,
  at: Timestamp,
  kind: Kind,
  title: Text,
  start: Timestamp,
  end: Timestamp,
  old_start: Timestamp?,
  meeting: Text?,
}

data NoticePage { notices: List<NoticeView>, next: Text? }
NoticePage is Json { writes_null = true }

fn list(caller: SignedIn<Text>, request: Request, query: PageQuery) -> NoticePage {
  database.read(request, state => {
    rows = state.notices.all().under(caller.id).reversed()
    page = rows.page(query.from, query.limit, ((_, number), stored) => {
      notice = try access.own_notice(caller, stored)
      NoticeView {
        number,
        at: calendar.timestamp(notice.at),
        kind: notice.kind,
        title: notice.title,
        start: calendar.timestamp(notice.span.start),
        end: calendar.timestamp(notice.span.end),
        old_start: notice.old_start.map(minute => calendar.timestamp(minute)),
        meeting: notice.meeting,
      }
    })

    NoticePage { notices: page.items, next: page.next }
  })
}
