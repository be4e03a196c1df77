// The tabs that list what's in the selected span, and the records.
import widgets/tabs
import ../browsing
import ../collection
import ../rules/span { wanted }
import ./copy_list { CopyList }
import ./findings { Findings }
import ./record_list { RecordList }
import ./wanted_list { WantedList }

table Topic | title: Str {
  wanted    | "Wanted"
  pauses    | "Pauses"
  mistakes  | "Numbering"
  copies    | "Copies"
  records   | "Records"
}

pub view Lists() {
  var topic = Topic.wanted
  live wants = wanted(collection.census, collection.marks, browsing.selected)
  live pauses = collection.shelf.pauses_in(browsing.selected)
  live mistakes = collection.shelf.mistakes_in(browsing.selected)
  live holdings = collection.holdings.filter(it => browsing.selected.has(it.issue.date))

  <tabs.Tabs
    id="lists"
    aria-label="Lists"
    items={Topic.all}
    selected={@topic}
    on.select={@topic = value}
  >
    view label(tab) {
      count = match tab {
        :wanted => @wants.size
        :pauses => @pauses.size
        :mistakes => @mistakes.size
        :copies => @holdings.size
        :records => collection.all.record_count()
      }
      "{tab.title} "
      <span class="muted">{count.with_commas()}</span>
    }
  </tabs.Tabs>
  <tabs.Panel id="lists" class="stack">
    match @topic {
      :wanted => <WantedList wants={@wants}/>
      :pauses => <Findings things={@pauses} empty="No pause shows in this span."/>
      :mistakes => <Findings things={@mistakes} empty="No numbering mistake shows in this span."/>
      :copies => <CopyList holdings={@holdings}/>
      :records => <RecordList/>
    }
  </tabs.Panel>
}
