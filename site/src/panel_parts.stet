// What the three panels are made of: the one for play, and those of the workshop's two steps.
import icons { Icon }
import ./chooser
import ./commands { Command }

pub view Column(children: view()) { <div class="panel">children()</div> }
pub view Advice(children: view(), ...div) {<div class="advice" ...>children()</div>}
pub view Tools(children: view()) { <div class="tools">children()</div> }
pub view Score(children: view()) { <dl class="score">children()</dl> }
pub view Figure(name: Str, number: Int) { <div><dt>{name}</dt><dd>"{number}"</dd></div> }

// Any children go beside the title.
pub view Heading(billing: Str, title: Str, children: view()) {
  <div class="heading">
    <hgroup>
      <p>{billing}</p>
      <h2>{title}</h2>
    </hgroup>
    <button on.click={chooser.open()}><Icon name={icons.layout_grid}/>"All dances"</button>
    children()
  </div>
}

pub view Tool(command: Command, icon: icons.Drawing, label: Str) {
  <button disabled={not commands.is_available(command)} on.click={commands.run(command)}>
    <Icon name={icon}/>{label}
  </button>
}
