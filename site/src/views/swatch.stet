// Small marks that stand for a layer or a kind of work, wherever one is named.
import colors { Color }
import icons { Icon }
import ../drawing/activity { is_flood }
import ../rules/clips { Clip, WorkKind, Work }
import ../state/desk

// A deposit has its layer's color.
pub fn color_of(work: Work) -> Color? { desk.legend.entry(try work.layer()).color }

pub view Swatch(clip: Clip) {
  work = clip.work

  <span class="swatch" class.cut={work.is_cut()} style.background-color={color_of(work)}>
    if is_flood(clip) { <Icon name={icons.waves}/> } else { <KindIcon kind={work.kind()}/> }
  </span>
}

pub view KindIcon(kind: WorkKind) {
  match kind {
    :silt => <Icon name={icons.droplets}/>
    :bank => <Icon name={icons.mountain}/>
    :channel => <Icon name={icons.shovel}/>
    :wear => <Icon name={icons.wind}/>
  }
}
