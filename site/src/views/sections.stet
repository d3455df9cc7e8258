import widgets/tabs
import ../choices
import ../navigation { Section }
import ../nesting
import ./comparison { Comparison }
import ./inspector { Inspector }
import ./months { Months, MonthsButtons }
import ./outline_tree { OutlineButtons, OutlineTree }
import ./ranked_list { RankedList, RankingButtons }
import ./year_table { ExtentButtons, YearTable }

pub view Sections() {
  <div class="tab-bar">
    <tabs.Tabs
      id="sections"
      aria-label="Sections"
      items={Section.all}
      selected={navigation.section}
      on.select={navigation.go_to(value)}
    >
      view label(section) { {section.label} }
    </tabs.Tabs>
    <div class="row">
      match navigation.section {
        :outline => <OutlineButtons/>
        :priorities => <RankingButtons/>
        :comparison => <small class="muted">"Baseline: {nesting.describe(choices.baseline)}"</small>
        :year => <ExtentButtons/>
        :months => <MonthsButtons/>
      }
    </div>
  </div>
  <tabs.Panel id="sections" class="panel">
    match navigation.section {
      :outline => <div class="with-aside"><OutlineTree/><Inspector/></div>
      :priorities => <RankedList/>
      :comparison => <Comparison/>
      :year => <YearTable/>
      :months => <Months/>
    }
  </tabs.Panel>
}
