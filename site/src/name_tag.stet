// A caller's names, beside a picture of its kind.
import icons { Icon }
import ./caller { Caller, Kind }

pub view NameTag(caller: Caller) {
  <div class="name-tag">
    <Icon name={picture(caller.kind)} class="kind" role="img" aria-label={caller.kind.label}/>
    <div>
      <strong class="name">{caller.name}</strong>
      if not caller.species.is_blank() { <i>{caller.species}</i> }
    </div>
  </div>
}

table picture(kind: Kind) -> icons.Drawing {
  :bird    => icons.bird
  :mammal  => icons.paw_print
  :frog    => icons.droplets
  :reptile => icons.turtle
  :insect  => icons.bug
}
