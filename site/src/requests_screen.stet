// Every request that the person may see, open or not.
import extra/data_table { DataTable, FilterOption, Query }
import ../../share/singapore
import ../../src/account
import ../../src/request_rows { ShownRequest, Status }
import ../../src/requests
import ./layout { Shell }
import ./parts { Heading, TwoLines }
import ./progress { LateWarning, StatusBadge, status_label }

view RequestsScreen(
  edit search: Text = "",
  edit filter: Text = "",
  edit sort: Text = "",
  edit page: Int = 1,
  edit page_size: Int = 25,
) at "/requests" in Shell {
  live me = await Server.account.me()
  live found = await Server.requests.list(Query {
    search: @search,
    filter: @filter,
    sort: @sort,
    page: @page,
    page_size: @page_size,
  })

  live query = Query {
    search: @search,
    filter: @filter,
    sort: @sort,
    page: @page,
    page_size: @page_size,
  }

  live statuses = Status.all.map(it => FilterOption { value: it.name, label: status_label(it) })
  live columns = [
    data_table.column("method", "Test"),
    data_table.column("day", "Water"),
    data_table.column("asked_at", "Asked"),
    data_table.column("status", "Status", options: @statuses),
    data_table.column("result", "Result", sortable: false),
  ]
  live table = data_table.table(
    @found.rows,
    request => request.id,
    @columns,
    @query,
    default_sort: "-asked_at",
    server_total: @found.total,
    is_loading: @found.query != @query,
    on.query: (@search, @filter, @sort, @page, @page_size) = value.parts(),
  )

  <Heading
    title="Requests"
    detail={
      if @me.is_in_lab {
        "Everything that's been asked of the laboratory."
      } else {
        "Everything that you've asked for."
      }
    }
  />
  <DataTable table={@table} label="Requests" empty="There are no requests yet." cell={RequestCell}/>
}

view RequestCell(request: ShownRequest, field: Text) {
  match field {
    "method" => <a class="row-link" href="/requests/{request.id}">
      <strong>{request.method}</strong>
    </a>
    "day" => <TwoLines first={request.point} second={singapore.day_text(request.day)}/>
    "asked_at" => <TwoLines first={request.asker} second={singapore.moment_text(request.asked_at)}/>
    "status" => <StatusBadge status={request.status}/>
    else => {
      if request.progress is :reported(reading, _) { <span>"{reading} {request.unit}"</span> }
      <LateWarning request={request}/>
    }
  }
}
