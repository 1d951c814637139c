// The blocks of one sign, to add to, take from and put in order.
import icons { Icon }
import text_search
import extra/sortable { Sortable }
import widgets/combobox { Combobox }
import ../artwork/symbols { arrow_symbol }
import ../rules/atlas { goals_of, subjects_of }
import ../rules/panels { line_for, wording_of }
import ../rules/parts { Block, JunctionId, Placement, Spot, Subject }
import ../sentences { block_label, corridor_label, lacking_route }
import ../state/project
import ./panel_drawing { Pictogram }

pub view BlockList(spot: Spot) {
  live blocks = project.plan.blocks_at(spot)

  fn reorder(move: sortable.Move<Block>) {
    var moved = copy @blocks
    move.apply(edit moved, block => block)
    project.change(plan => plan.put_sign(spot, moved))
  }

  <div class="stack">
    <BlockPicker spot={spot}/>
    if @blocks.is_empty() {
      <p class="empty">
        "This panel is blank. Add a destination, a zone or an elevator, and it gets its arrow."
      </p>
    } else {
      <Sortable
        class="blocks"
        items={@blocks}
        id={block => block}
        name={block => block_label(project.plan, block)}
        label="Blocks"
        on.move={reorder(value)}
      >
        view row(block) { <BlockRow placement={block.at(spot)}/> }
      </Sortable>
    }
  </div>
}

view BlockRow(placement: Placement) {
  live name = block_label(project.plan, placement.block)
  live twin = Block { ..placement.block, is_step_free: not placement.block.is_step_free }
  live is_kept = project.plan.is_kept(placement)

  fn remove() {
    Placement { spot, block } = placement
    project.change(plan => plan.put_sign(spot, plan.blocks_at(spot).filter(it => it != block)))
  }

  <div class="block">
    <BlockSummary placement={placement}/>
    if placement.block.subject is not :elevator(_) {
      <button
        class="ghost icon small"
        aria-label="Step-free route for {@name}"
        data-tip="Point along the step-free route"
        aria-pressed={placement.block.is_step_free}
        disabled={project.plan.blocks_at(placement.spot).has(@twin)}
        on.click={project.change(plan => plan.replace_block(placement, @twin))}
      >
        <Pictogram symbol={:wheelchair}/>
      </button>
    }
    <button
      class="ghost small keep"
      aria-label="Keep {@name}"
      data-tip="Keep this when panels are shortened"
      aria-pressed={@is_kept}
      on.click={project.change(plan => plan.set_kept(placement, not @is_kept))}
    >
      "Keep"
    </button>
    <button class="ghost icon small" aria-label="Remove {@name}" on.click={remove()}>
      <Icon name={icons.x}/>
    </button>
    <PointsAlong placement={placement}/>
  </div>
}

view PointsAlong(placement: Placement) {
  live chosen = project.plan.chosen_corridor(placement)

  fn choose(number: Int?) {
    project.change(plan => plan.choose_corridor(placement, number.map(it => JunctionId(it))))
  }

  <label class="along" class.chosen={@chosen is not none}>
    "Points along"
    <select
      aria-label="{block_label(project.plan, placement.block)} points along"
      value={@chosen.map(it => Int(it))}
      on.change={choose(value)}
    >
      <option value="">"Easiest route"</option>
      for far_end in project.plan.far_ends(placement.spot.junction) key far_end {
        <option value="{Int(far_end)}">
          {corridor_label(project.plan, placement.spot.junction, far_end)}
        </option>
      }
    </select>
    if @chosen is not none
        and goals_of(project.plan, placement.block.subject).has(placement.spot.junction) {
      <small>"No effect while it's at this junction"</small>
    }
  </label>
}

// A block's name, beside the arrow that it gets on this sign.
view BlockSummary(placement: Placement) {
  live line = line_for(project.plan, project.survey.signage.atlas, placement)

  <span class="summary">
    if @line is some(line) {
      <span class="pointer"><Pictogram symbol={arrow_symbol(line.pointer.arrow())}/></span>
    } else {
      <span class="pointer missing">"?"</span>
    }
    <span class="name">
      {wording_of(project.plan, placement.block.subject).english}
      if @line is none {
        <small class="danger">"No {lacking_route(project.plan, placement)}, so left off"</small>
      } else if @line?.has_stairs == true {
        <small>"By stairs"</small>
      } else if placement.block.is_step_free {
        <small>"Step-free"</small>
      }
    </span>
  </span>
}

// The blocks that a sign lacks. A step-free one is offered where the easiest route has stairs,
// or the one that's chosen for the plain block.
fn blocks_to_offer(spot: Spot) -> List<Block> {
  var blocks = List<Block>()
  for subject in subjects_of(project.plan) {
    plain = Block { subject }
    blocks.push(plain)
    if project.survey.signage.atlas.route(plain, spot.junction)?.has_stairs() == true
        or project.survey.signage.atlas.line_route(plain.at(spot))?.has_stairs() == true {
      blocks.push(Block { subject, is_step_free: true })
    }
  }

  present = project.plan.blocks_at(spot)
  blocks.filter(block => not present.has(block))
}

table kind_of(subject: Subject) -> Str {
  :destination(_) => "Destinations"
  :zone(_)        => "Zones"
  :elevator(_)    => "Elevators"
}

view BlockPicker(spot: Spot) {
  var typed = ""

  live offered = blocks_to_offer(spot).filter(block => {
    wording = wording_of(project.plan, block.subject)
    text_search.contains("{wording.english} {wording.french}", @typed.trim())
  })

  fn add(block: Block) {
    project.change(plan => plan.add_block(block.at(spot)))
    @typed = ""
  }

  <Combobox
    aria-label="Add a block"
    placeholder="Add a place, zone or elevator"
    mode={:auto_highlight}
    text={@typed}
    options={@offered}
    on.input={@typed = value}
    on.pick={add(value)}
  >
    view row(block) { <BlockSummary placement={block.at(spot)}/> }
    view heading(block, index) {
      if index == 0
          or @offered.get(index - 1).map(it => kind_of(it.subject)) != kind_of(block.subject) {
        <small class="kind">{kind_of(block.subject)}</small>
      }
    }
  </Combobox>
}
