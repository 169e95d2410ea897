// The key that the page starts with. The animals are real, but their rhythms and clues are made up.
// They come in families that share a rhythm, so that the questions have something to settle.
// Don't change an id or a rhythm here, since a saved copy of a sample is known by those two.
import ./caller { Caller }
import ./rhythm { Rhythm }

pub const all: List<Caller> = [
  // These speed up.
  Caller {
    id: "gibbon",
    name: "Bornean gibbon",
    species: "Hylobates funereus",
    kind: :mammal,
    voice: :hoot,
    pattern: Rhythm.from_gaps([1100, 1000, 860, 700, 560, 430, 330, 260, 210, 180]),
    clues: [:rising, :middling, :canopy, :interior, :river, :dawn],
    tip: "Long whoops that climb, then tumble into a bubbling trill. Wait for her mate to add a short reply.",
    is_sample: true,
  },
  Caller {
    id: "helmeted-hornbill",
    name: "Helmeted hornbill",
    species: "Rhinoplax vigil",
    kind: :bird,
    voice: :hoot,
    pattern: Rhythm.from_gaps([1450, 1350, 1150, 950, 750, 560, 410, 310, 250, 210, 190]),
    clues: [:level, :deep, :middling, :canopy, :interior, :dawn, :day],
    tip: "Lone hoots that gather pace and break into mad laughter. Listen for heavy wingbeats after it.",
    is_sample: true,
  },
  Caller {
    id: "plaintive-cuckoo",
    name: "Plaintive cuckoo",
    species: "Cacomantis merulinus",
    kind: :bird,
    voice: :whistle,
    pattern: Rhythm.from_gaps([640, 570, 480, 390, 300, 235, 185, 150, 130]),
    clues: [:falling, :shrill, :midstory, :canopy, :edge, :dawn, :day, :dusk],
    tip: "A few sad whistles, then a quick run down the scale. It starts again from the same perch.",
    is_sample: true,
  },
  Caller {
    id: "woodpecker",
    name: "White-bellied woodpecker",
    species: "Dryocopus javensis",
    kind: :bird,
    voice: :knock,
    pattern: Rhythm.from_gaps([520, 450, 380, 310, 250, 200, 165, 140]),
    clues: [:level, :middling, :midstory, :canopy, :interior, :edge, :dawn, :day],
    tip: "It's drumming, like a dropped ball coming to rest. Listen for one sharp yelp between rolls.",
    is_sample: true,
  },
  // These come in pairs.
  Caller {
    id: "argus",
    name: "Great argus",
    species: "Argusianus argus",
    kind: :bird,
    voice: :hoot,
    pattern: Rhythm.from_gaps([480, 1500, 480, 1500, 480, 1500, 480]),
    repeats_every: 2,
    clues: [:rising, :middling, :ground, :interior, :dawn, :day],
    tip: "A huge \"oh-WOW\" from a cleared patch on a ridge. Another male often answers from far off.",
    is_sample: true,
  },
  Caller {
    id: "rhinoceros-hornbill",
    name: "Rhinoceros hornbill",
    species: "Buceros rhinoceros",
    kind: :bird,
    voice: :bark,
    pattern: Rhythm.from_gaps([330, 950, 330, 950, 330, 950, 330]),
    repeats_every: 2,
    clues: [:seesaw, :deep, :canopy, :river, :interior, :dawn, :day, :dusk],
    tip: "Two birds trading honks, his lower than hers. It gets louder just before they fly.",
    is_sample: true,
  },
  Caller {
    id: "tokay",
    name: "Tokay gecko",
    species: "Gekko gecko",
    kind: :reptile,
    voice: :bark,
    pattern: Rhythm.from_gaps([320, 950, 330, 1020, 340, 1100, 360]),
    clues: [:falling, :middling, :midstory, :edge, :dusk, :night],
    tip: "It says its name, \"to-kay\", and runs out of breath. Listen for a dry rattle as it winds up.",
    is_sample: true,
  },
  Caller {
    id: "blue-eared-barbet",
    name: "Blue-eared barbet",
    species: "Psilopogon duvaucelii",
    kind: :bird,
    voice: :knock,
    pattern: Rhythm.from_gaps([170, 450, 170, 450, 170, 450, 170, 450, 170]),
    repeats_every: 2,
    clues: [:level, :shrill, :canopy, :interior, :edge, :day],
    tip: "A metallic \"ko-tek, ko-tek\" that goes on for minutes, even in the noon heat.",
    is_sample: true,
  },
  // These are steady.
  Caller {
    id: "muntjac",
    name: "Red muntjac",
    species: "Muntiacus muntjak",
    kind: :mammal,
    voice: :bark,
    pattern: Rhythm.from_gaps([1300, 1300, 1300, 1300, 1300]),
    repeats_every: 1,
    clues: [:level, :deep, :ground, :interior, :edge, :dawn, :dusk, :night],
    tip: "Like a hoarse dog, far from any village. Listen for a stamp, and hooves in dry leaves.",
    is_sample: true,
  },
  Caller {
    id: "horned-frog",
    name: "Bornean horned frog",
    species: "Pelobatrachus nasutus",
    kind: :frog,
    voice: :bark,
    pattern: Rhythm.from_gaps([900, 900, 900, 900, 900, 900]),
    repeats_every: 1,
    clues: [:level, :middling, :ground, :river, :dusk, :night],
    tip: "A flat, metallic honk from the leaf litter. Others join in just before rain.",
    is_sample: true,
  },
  Caller {
    id: "scops-owl",
    name: "Reddish scops owl",
    species: "Otus rufescens",
    kind: :bird,
    voice: :hoot,
    pattern: Rhythm.from_gaps([1000, 1000, 1000, 1000, 1000, 1000]),
    repeats_every: 1,
    clues: [:falling, :middling, :midstory, :interior, :night],
    tip: "Hollow notes that each fade away. It seems farther off than it is, so stand still and wait.",
    is_sample: true,
  },
  Caller {
    id: "trogon",
    name: "Diard's trogon",
    species: "Harpactes diardii",
    kind: :bird,
    voice: :whistle,
    pattern: Rhythm.from_gaps([340, 335, 330, 325, 320, 315, 310]),
    clues: [:falling, :middling, :midstory, :interior, :river, :dawn, :day],
    tip: "A soft, even run of \"kau\" notes that sinks a little. Listen for a low churr if you move.",
    is_sample: true,
  },
  Caller {
    id: "pitta",
    name: "Black-crowned pitta",
    species: "Erythropitta ussheri",
    kind: :bird,
    voice: :whistle,
    pattern: Rhythm.from_gaps([1400, 1400, 1400, 1400, 1400]),
    repeats_every: 1,
    clues: [:rising, :shrill, :ground, :interior, :river, :dawn, :day],
    tip: "A thin whistle that swells and stops short. Whistle back, and it may hop closer.",
    is_sample: true,
  },
  // These slow down.
  Caller {
    id: "orangutan",
    name: "Bornean orangutan",
    species: "Pongo pygmaeus",
    kind: :mammal,
    voice: :hoot,
    pattern: Rhythm.from_gaps([420, 490, 580, 700, 850, 1030, 1250, 1500]),
    clues: [:falling, :deep, :midstory, :canopy, :river, :interior, :dawn, :day, :dusk],
    tip: "Roars that slow into long sighs. Listen for branches cracking as he moves off.",
    is_sample: true,
  },
  Caller {
    id: "langur",
    name: "Maroon langur",
    species: "Presbytis rubicunda",
    kind: :mammal,
    voice: :bark,
    pattern: Rhythm.from_gaps([190, 220, 265, 320, 390, 480, 590]),
    clues: [:level, :middling, :canopy, :interior, :dawn, :day],
    tip: "A harsh \"ka-ka-ka\" that loses steam. A crash of leaves follows as the troop leaps.",
    is_sample: true,
  },
  // These come in phrases.
  Caller {
    id: "tree-frog",
    name: "File-eared tree frog",
    species: "Polypedates otilophus",
    kind: :frog,
    voice: :buzz,
    pattern: Rhythm.from_gaps([200, 200, 900, 200, 200, 900, 200, 200]),
    repeats_every: 3,
    clues: [:level, :middling, :midstory, :river, :edge, :night],
    tip: "Rasps in threes, like a thumb along a comb. Look for a pool beneath it.",
    is_sample: true,
  },
  Caller {
    id: "indian-cuckoo",
    name: "Indian cuckoo",
    species: "Cuculus micropterus",
    kind: :bird,
    voice: :whistle,
    pattern: Rhythm.from_gaps([270, 270, 290, 1300, 270, 270, 290]),
    repeats_every: 4,
    clues: [:seesaw, :middling, :shrill, :canopy, :interior, :edge, :dawn, :day, :dusk],
    tip: "Four clear notes, \"one more bot-tle\", with the last one lowest.",
    is_sample: true,
  },
  Caller {
    id: "red-crowned-barbet",
    name: "Red-crowned barbet",
    species: "Psilopogon rafflesii",
    kind: :bird,
    voice: :hoot,
    pattern: Rhythm.from_gaps([700, 700, 220, 220, 220, 220, 220]),
    clues: [:level, :middling, :canopy, :interior, :river, :dawn, :day],
    tip: "Two slow notes, then a long quick run. Look for a fig tree in fruit.",
    is_sample: true,
  },
  Caller {
    id: "cicada",
    name: "Empress cicada",
    species: "Megapomponia merula",
    kind: :insect,
    voice: :buzz,
    pattern: Rhythm.from_gaps([1150, 1100, 350, 350, 350, 350]),
    clues: [:rising, :shrill, :midstory, :canopy, :interior, :edge, :dusk],
    tip: "Long blasts like a toy trumpet, then short ones. You can set your watch by it, at six.",
    is_sample: true,
  },
]

// The first screen's example is someone's attempt at the gibbon. It's quick and uneven, and the
// fifth note is missed.
pub const example = Rhythm.from_gaps([560, 520, 410, 630, 205, 170, 125, 110, 90])
