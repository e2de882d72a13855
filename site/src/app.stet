import icons { Icon }
import widgets/tabs
import widgets/toasts
import widgets/tooltips
import ./describe_panel { DescribePanel }
import ./frame_panel { FramePanel, ShareButtons }
import ./gene_panel { GenePanel }
import ./history { BrowserHistory }
import ./markings_panel { MarkingsPanel }
import ./sibling_panel { SiblingPanel }
import ./stage { Stage }
import ./studio

table Tab  | label: Str {
  genes    | "Genes"
  describe | "Describe a cat"
  markings | "Markings"
  siblings | "Siblings"
  frame    | "Frame it"
}

view Page() {
  var tab = Tab.genes

  <BrowserHistory/>
  <div class="studio">
    <header>
      <hgroup>
        <h1>"The Cat Coat Studio"</h1>
        <p>"Flip a gene, and watch the fur regrow. Point at a patch to see why it's there."</p>
      </hgroup>
      <div class="row">
        <button
          class="ghost icon"
          aria-label="Undo"
          data-tip="Undo"
          disabled={not studio.album.history.can_undo()}
          on.click={studio.step_back()}
        >
          <Icon name={icons.undo_2}/>
        </button>
        <button
          class="ghost icon"
          aria-label="Redo"
          data-tip="Redo"
          disabled={not studio.album.history.can_redo()}
          on.click={studio.step_forward()}
        >
          <Icon name={icons.redo_2}/>
        </button>
        <ShareButtons/>
      </div>
    </header>
    <main>
      <Stage portrait={studio.shown} is_painting={@tab == :markings}/>
      <Bench tab={edit @tab}/>
    </main>
    <footer>
      "These genes are a simplified model. Real cats have many more, and this is no DNA test."
    </footer>
    <toasts.ToastList/>
    <tooltips.Tooltips/>
  </div>
}

view Bench(edit tab: Tab) {
  <div class="bench">
    <tabs.Tabs
      id="bench"
      aria-label="Tools"
      items={Tab.all}
      selected={@tab}
      on.select={
        @tab = value
        studio.dismiss_guest()
      }
    >
      view label(item) { {item.label} }
    </tabs.Tabs>
    <tabs.Panel id="bench">
      match @tab {
        :genes => <GenePanel genes={studio.portrait.cat.genes}/>
        :describe => <DescribePanel/>
        :markings => <MarkingsPanel genes={studio.portrait.cat.genes}/>
        :siblings => <SiblingPanel cat={studio.portrait.cat}/>
        :frame => <FramePanel portrait={studio.portrait}/>
      }
    </tabs.Panel>
  </div>
}
