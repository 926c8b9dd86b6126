// The bottles that the laboratory has kept, and those that it has discarded.
import calls { Seen }
import icons { Icon }
import time
import extra/data_table { Query }
import widgets/tabs
import ../../share/singapore
import ../../share/wording { milliliters, span }
import ../../src/bottles { ListedBottle, Mark, Whereabouts }
import ../../src/bottle_care
import ../../src/kinds
import ../../src/points
import ./bottle_forms { NewBottle, confirm_discard }
import ./gauge { Gauge }
import ./layout { Shell }
import ./parts { Heading, TwoLines }

// A request's link gives the `point` and the `day` that a new bottle begins with.
view BottlesScreen(
  edit showing: Whereabouts = :kept,
  edit logging: Bool = false,
  edit point: Text = "",
  edit day: time.Date? = none,
  edit search: Text = "",
  edit sort: Text = "",
  edit page: Int = 1,
  edit page_size: Int = 25,
) at "/bottles" in Shell {
  live kinds = await Server.kinds.list()
  live points = await Server.points.list()
  live today = await Server.bottles.today()
  live found = await Server.bottles.list(@showing, Query {
    search: @search,
    sort: @sort,
    page: @page,
    page_size: @page_size,
  })

  live query = Query { search: @search, sort: @sort, page: @page, page_size: @page_size }
  live columns = [
    data_table.column("label", "Bottle"),
    data_table.column("kind", "Kind"),
    data_table.column("point", "Sampling point"),
    data_table.column("collected_at", "Collected"),
    data_table.column("free", "Free", numeric: true),
    data_table.column("promised", "Promised", sortable: false, numeric: true),
    data_table.column("good_for", "Good for", sortable: false),
  ]
  live table = data_table.table(
    @found.rows,
    row => row.bottle.id,
    @columns,
    @query,
    default_sort: "-collected_at",
    selectable: @showing is :kept,
    server_total: @found.total,
    is_loading: @found.query != @query,
    on.query: (@search, _, @sort, @page, @page_size) = value.parts(),
  )
  live selected = @table.selected_rows().map(row => row.mark)

  action discard(marks: List<Mark>) {
    skip if running

    if not await confirm_discard(marks.size.with_noun("bottle", "bottles"), marks) { return }

    // allow(unchecked-edit): These are the very marks that the question was worded from.
    await Server.bottle_care.discard(Seen.of(marks))
    @table.clear_selection()
  }

  <Heading title="Bottles" detail="The samples that the laboratory has kept.">
    if @kinds.all(kind => kind.details.is_retired) {
      <a class="button primary" href="/kinds">"Add a kind of bottle first"</a>
    } else if @points.any(it => not it.details.is_retired) {
      <button class="primary" on.click={@logging = true}>
        <Icon name={icons.plus}/>"Log a bottle"
      </button>
    } else {
      <a class="button primary" href="/points">"Add a sampling point first"</a>
    }
  </Heading>
  <tabs.Tabs
    id="bottles"
    aria-label="Which bottles"
    items={Whereabouts.all}
    selected={@showing}
    on.select={
      @showing = value
      @page = 1
    }
  >
    view label(tab) {
      if tab is :kept { "In storage" } else { "Discarded" }
    }
  </tabs.Tabs>
  <tabs.Panel id="bottles" class="stack">
    <div class="row">
      <data_table.Search table={@table} label="Search bottles"/> if @showing is :kept
          and not @selected.is_empty() {
        <button class="end" on.click={discard(@selected)}>
          "Discard {@selected.size.with_noun("bottle", "bottles")}"
        </button>
      }
    </div>
    <data_table.Table
      table={@table}
      label="Bottles"
      empty="There are no bottles here."
      cell={BottleCell}
    />
    <data_table.Footer table={@table}/>
  </tabs.Panel>
  if @logging {
    <NewBottle
      kinds={@kinds}
      points={@points}
      point_id={@point}
      day={@day else @today}
      on.close={(@logging, @point, @day) = (false, "", none)}
    />
  }
}

view BottleCell(row: ListedBottle, field: Text) {
  live bottle = row.bottle

  match field {
    "label" => <a class="row-link two-lines" href="/bottles/{@bottle.id}">
      <strong>{@bottle.label}</strong><small>{@bottle.shelf}</small>
    </a>
    "kind" => "{@bottle.kind}"
    "point" => "{@bottle.point}"
    "collected_at" => <TwoLines
      first={singapore.moment_text(@bottle.collected_at)}
      second="{span(@bottle.age)} ago"
    />
    "free" => <span class="with-gauge">
      <Gauge level={@bottle.level}/><span>{milliliters(@bottle.level.free)}</span>
    </span>
    "promised" => <span class.muted={@bottle.level.promised == 0}>
      {milliliters(@bottle.level.promised)}
    </span>
    else => if row.good_for.is_empty() {
      <span class="muted">"No test"</span>
    } else {
      "{row.good_for.size.with_noun("test", "tests")}"
    }
  }
}
