// The chairs' full list of proposals.
import fields
import extra/data_table { DataTable, Query }
import ../../src/outlook { Outlook }
import ../../src/review { Listing }
import ./layout { Shell }
import ./outlooks { OutlookBadges }

// The table filters by these fields, so `outlook` has every one that its cell shows.
data Row {
  title: Text,
  speaker: Text,
  topic: Text,
  rating: F64?,
  my_score: Int?,
  outlook: List<Outlook>,
  listing: Listing,
}

Row is fields.Fields

fn Row.new(listing: Listing) -> Row {
  Listing { title, speaker, topic, rating, my_score, .. } = listing
  Row { title, speaker, topic, rating, my_score, outlook: outlooks.marks(listing), listing }
}

// The search, the filters and the order are in the address, so Back returns to the same rows.
view ReviewScreen(
  edit search: Text = "",
  edit filter: Text = "",
  edit sort: Text = "",
  edit page: Int = 1,
  edit page_size: Int = 25,
) at "/review" in Shell {
  live proposals = await Server.review.list()
  live rows = @proposals.map(listing => Row(listing))
  live speakers = Set.of(@proposals.map(it => it.speaker_id)).size
  live query = Query {
    search: @search,
    filter: @filter,
    sort: @sort,
    page: @page,
    page_size: @page_size,
  }

  live table = data_table.table(
    @rows,
    it => it.listing.id,
    columns(),
    @query,
    on.query: (@search, @filter, @sort, @page, @page_size) = value.parts(),
  )

  <title>"Review"</title>
  <header>
    <hgroup>
      <h1>"Review"</h1>
      <p>
        "{@proposals.size.with_noun("proposal", "proposals")} from {@speakers.with_noun("speaker", "speakers")}"
      </p>
    </hgroup>
  </header>
  if @proposals.is_empty() {
    <p class="empty">"Proposals will be listed here as they come in."</p>
  } else {
    <DataTable table={@table} label="Proposals">
      view cell(row, field) {
        proposal = row.listing
        match field {
          "title" => <a class="row-link" href="/review/{proposal.id}">{proposal.title}</a>
          "rating" => "{proposal.rating?.to_fixed(1) else "–"}"
          "outlook" => <OutlookBadges listing={proposal}/>
          else => "{@table.cell_text(row, field)}"
        }
      }
    </DataTable>
  }
}

fn columns() -> List<data_table.Column> {
  options =
    Outlook.all.map(it => data_table.FilterOption { value: it.name, label: outlooks.label(it) })
  [
    data_table.column("title", "Title", cell_class: "words"),
    data_table.column("speaker", "Speaker", cell_class: "words"),
    data_table.column("topic", "Topic", filter: true, cell_class: "words"),
    data_table.column("rating", "Rating", numeric: true),
    data_table.column("my_score", "Yours", numeric: true),
    data_table.column("outlook", "Outlook", filter: true, options: options),
  ]
}
