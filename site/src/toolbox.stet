// The choice of tool, nib and ink.
import icons { Icon }
import ./rules/drawing { Ink }
import ./rules/tools { Nib, Tool }
import ./state/selection

pub var tool = Tool.pen
pub var nib = Nib.medium
pub var ink = Ink.scarlet

fn dip(choice: Ink) {
  @ink = choice
  if @tool == :eraser { @tool = :pen }
}

pub view Tools() {
  <div class="tools" role="group" aria-label="Tools">
    <ToolButton choice={:pen} label="Pen" tip="Draw a line"><Icon name={icons.pencil}/></ToolButton>
    <ToolButton choice={:shape} label="Shape" tip="Draw round a piece, and it's filled in">
      <Icon name={icons.lasso}/>
    </ToolButton>
    <ToolButton choice={:paint} label="Paint" tip="Press a piece to change its color">
      <Icon name={icons.paint_bucket}/>
    </ToolButton>
    <ToolButton choice={:eraser} label="Erase" tip="Press a piece to remove it">
      <Icon name={icons.eraser}/>
    </ToolButton>
    <button
      class="plain tool"
      disabled={selection.ring.animal.drawing.is_empty()}
      on.click={selection.apply(:clear)}
    >
      <Icon name={icons.trash_2}/>
      "Clear"
    </button>
  </div>
}

view ToolButton(choice: Tool, label: Str, tip: Str, children: view()) {
  <button
    class="plain tool"
    aria-pressed={@tool == choice}
    data-tip={tip}
    data-tip-side="left"
    on.click={@tool = choice}
  >
    children()
    {label}
  </button>
}

pub view Paints() {
  <div class="paints">
    <div role="group" aria-label="Inks">
      for choice in Ink.all {
        <button
          class="plain ink"
          aria-label={choice.label}
          aria-pressed={@ink == choice}
          style.background-color={choice.color}
          on.click={dip(choice)}
        ></button>
      }
    </div>
    <div role="group" aria-label="Nibs">
      for choice in Nib.all {
        <button
          class="plain nib"
          aria-label={choice.label}
          aria-pressed={@tool == :pen and @nib == choice}
          on.click={
            @nib = choice
            @tool = :pen
          }
        >
          <span style.width="{choice.width / 2 + 1}px"></span>
        </button>
      }
    </div>
  </div>
}
