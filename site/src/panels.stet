// The two panels beside the site: one to draw with, and one to run the job from.
import icons { Icon }
import ./bond { Bond }
import ./desk { Pace }
import ./dimensions
import ./facades { Facade }
import ./pointer
import ./tally { Tally }
import ./tools { Tool }

pub view DrawingPanel() {
  <section class="panel drawing" aria-label="Drawing">
    <h1>"Bricks Find Their Bond"</h1>
    <Tools/>
    <p class="hint"><strong>"{desk.tool.title}. "</strong>{tools.hint(desk.tool)}</p>
    <label class="switch">
      <input
        type="checkbox"
        role="switch"
        checked={desk.drawn.has_brick_sizes}
        on.change={desk.switch_brick_sizes(checked)}
      />
      "Brick sizes"
    </label>
    <div class="history">
      <button class="small" disabled={not desk.history.can_undo()} on.click={desk.undo_change()}>
        <Icon name={icons.undo_2}/>
        "Undo"
      </button>
      <button class="small" disabled={not desk.history.can_redo()} on.click={desk.redo_change()}>
        <Icon name={icons.redo_2}/>
        "Redo"
      </button>
    </div>
    if pointer.zoomed.scale > 1.0 {
      <button class="small" on.click={pointer.show_all()}>"Show the whole site"</button>
    }
    if desk.measured is some(shown) { <dimensions.Readings shown={shown}/> }
  </section>
}

view Tools() {
  <div class="tools" role="group" aria-label="Tools">
    for tool in Tool.all {
      <button
        aria-label={tool.title}
        data-tip={tool.title}
        data-tip-keys={tool.key}
        aria-pressed={desk.tool == tool}
        on.click={desk.choose_tool(tool)}
      >
        <svg viewBox="0 0 24 24" aria-hidden="true"><path d={tools.picture(tool)}/></svg>
      </button>
    }
  </div>
}

pub view JobPanel(tally: Tally) {
  <section class="panel job" aria-label="The job">
    <h2>{tally.headline()}</h2>
    <Paces/>
    <Figures tally={tally}/>
    <label class="switch">
      <input
        type="checkbox"
        role="switch"
        checked={desk.marks_cuts}
        on.change={desk.mark_cuts(checked)}
      />
      "Mark every cut"
    </label>
    <Choices/>
  </section>
}

view Paces() {
  <div class="segmented" role="group" aria-label="Pace">
    for pace in Pace.all {
      <button
        aria-label={pace.title}
        data-tip={pace.title}
        aria-pressed={desk.pace == pace}
        on.click={desk.choose_pace(pace)}
      >
        match pace {
          :paused => <Icon name={icons.pause}/>
          :steady => <Icon name={icons.play}/>
          :brisk => <Icon name={icons.fast_forward}/>
          :flat_out => <Icon name={icons.zap}/>
        }
      </button>
    }
  </div>
}

view Figures(tally: Tally) {
  <dl class="figures">
    <div><dt>"Bricks used"</dt><dd>{tally.bricks.with_commas()}</dd></div>
    <div class="from-new"><dt>"Cut from new"</dt><dd>"{tally.cuts - tally.reuses}"</dd></div>
    <div class="from-offcut"><dt>"Cut from offcuts"</dt><dd>"{tally.reuses}"</dd></div>
    <div><dt>"Waste"</dt><dd>"{tally.waste / 10}.{tally.waste % 10}%"</dd></div>
    if tally.stacked > 0 {
      <div class="flagged"><dt>"Unbuildable joints"</dt><dd>"{tally.stacked}"</dd></div>
    }
    if tally.unsupported > 0 {
      <div class="flagged"><dt>"Unsupported spots"</dt><dd>"{tally.unsupported}"</dd></div>
    }
  </dl>
}

view Choices() {
  <div class="choices">
    <label>
      "Facade"
      <select
        value={desk.facade}
        on.change={if value is some(chosen) { desk.choose_facade(chosen) }}
      >
        if desk.facade is none { <option value="">"Your own"</option> }
        for facade in Facade.all {
          <option value={facade.name}>{facade.title}</option>
        }
      </select>
    </label>
    <label>
      "Bond"
      <select value={desk.sketch.bond} on.change={desk.choose_bond(value)}>
        for bond in Bond.all {
          <option value={bond.name}>{bond.title}</option>
        }
      </select>
    </label>
    <label>
      "Least offset: {desk.sketch.offset} mm"
      <input
        type="range"
        aria-label="Least offset"
        min="20"
        max="100"
        step="5"
        value={desk.sketch.offset}
        on.change={desk.choose_offset(value)}
      />
    </label>
  </div>
}
