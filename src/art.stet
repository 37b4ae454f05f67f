// The drawing of every style of every feature, in punctuation. Each list runs from mild to
// outlandish, and the types say how much room a drawing may take.
import ./face { Notch, style_count }

// This goes in the middle of a row, and fits the narrowest head.
pub type Centered = Text where it.size <= 9

// This goes just outside the head's left side, and is mirrored on the right.
pub type Beside = Text where it.size <= 2

// This closes the top or the bottom of the narrowest head. For a wider one, the third character
// from each end is repeated.
pub type Cap = Text where it.size == 11

// One eye or one brow.
pub type Half = Text where it.size == 3

// `sides` is the left side at the brows, eyes, nose, whiskers and mouth, and `flares` is how far it
// bulges at each.
pub data Head { sides: Sides, flares: [Notch; 5], chin: Cap }
pub type Sides = Text where it.size == 5

pub const heads: [Head; style_count] = [
  Head { sides: `/|||\`, flares: [0, 1, 1, 1, 0], chin: ` '-------' ` },  // oval
  Head { sides: `|||||`, flares: [0, 0, 0, 0, 0], chin: ` \_______/ ` },  // long
  Head { sides: `/||\\`, flares: [1, 2, 2, 1, 0], chin: ` '--___--' ` },  // round
  Head { sides: `||\\\`, flares: [2, 2, 2, 1, 0], chin: ` '--._.--' ` },  // heart
  Head { sides: `/|((\`, flares: [0, 1, 2, 2, 1], chin: `'--(___)--'` },  // chubby
  Head { sides: `|||||`, flares: [1, 1, 1, 1, 1], chin: `|_________|` },  // square
  Head { sides: `||/(\`, flares: [0, 0, 1, 2, 1], chin: ` '=======' ` },  // pear
  Head { sides: `/|\||`, flares: [1, 2, 1, 0, 0], chin: ` \___,___/ ` },  // gaunt
  Head { sides: `|||/|`, flares: [0, 0, 0, 1, 2], chin: `\____|____/` },  // lantern jaw
  Head { sides: `(()((`, flares: [1, 1, 0, 1, 1], chin: ` (_______) ` },  // peanut
  Head { sides: `[[[[[`, flares: [1, 1, 1, 1, 1], chin: `[=========]` },  // tin can
  Head { sides: `{{{{{`, flares: [0, 1, 2, 2, 2], chin: `'~~~~~~~~~'` },  // shaggy
]

// `lock` hangs beside the brows, and `tress` below the ears. Only a tall portrait has room for
// `top`, above the crown.
pub data Hair { crown: Cap, top: Cap = "           ", lock: Beside = "", tress: Beside = "" }

pub const hair: [Hair; style_count] = [
  Hair { crown: ` .-------. ` },                                               // bald
  Hair { crown: ` .--\|/--. `, top: `   \ | /   ` },                           // sprout
  Hair { crown: ` .-"""""-. `, lock: `{{` },                                   // tufts
  Hair { crown: `////\\\\\\\`, top: `  _,_____  ` },                           // side parting
  Hair { crown: `|||||||||||`, top: `___________` },                           // crew cut
  Hair { crown: `,;;;;;;;;;,`, top: `  ,,,,,,,  `, lock: `;;`, tress: `;` },   // mop
  Hair { crown: `/////^\\\\\`, top: `  ___ ___  `, lock: `//`, tress: `||` },  // long
  Hair { crown: `@@@@@@@@@@@`, top: ` @@@@@@@@@ `, lock: `@@` },               // curls
  Hair { crown: `_[#######]_`, top: ` .#######. ` },                           // hat
  Hair { crown: `(((((&)))))`, top: `   ((&))   `, lock: `((`, tress: `%%` },  // braids
  Hair { crown: `\\\\\|/////`, top: `\  \ | /  /`, lock: `>>` },               // shock
  Hair { crown: `(\_--^--_/)`, top: `/|       |\` },                           // horns
]

// `link` is repeated across the gap between the two, as the bridge of a pair of glasses is.
pub data Pair { left: Half, right: Half, link: Link = " " }
pub type Link = Text where it.size == 1

pub const brows: [Pair; style_count] = [
  Pair { left: ` _ `, right: ` _ ` },             // meek
  Pair { left: `.-.`, right: `.-.` },             // arched
  Pair { left: `_.'`, right: `'._` },             // worried
  Pair { left: `___`, right: `___` },             // level
  Pair { left: `~~~`, right: `~~~` },             // wavy
  Pair { left: `___`, right: `/^\` },             // doubtful
  Pair { left: `,,,`, right: `,,,` },             // feathery
  Pair { left: `###`, right: `###` },             // bushy
  Pair { left: `-._`, right: `_.-` },             // stern
  Pair { left: `===`, right: `===`, link: "=" },  // joined
  Pair { left: `"\_`, right: `_/"` },             // cross
  Pair { left: `\\\`, right: `///` },             // furious
]

pub const eyes: [Pair; style_count] = [
  Pair { left: ` . `, right: ` . ` },             // dots
  Pair { left: `(.)`, right: `(.)`, link: "-" },  // spectacles
  Pair { left: ` ^ `, right: ` ^ ` },             // merry
  Pair { left: `(*)`, right: `(*)` },             // bright
  Pair { left: `<.>`, right: `<.>` },             // sly
  Pair { left: `[+]`, right: `[+]`, link: "-" },  // square glasses
  Pair { left: ` @ `, right: ` @ ` },             // beady
  Pair { left: ` * `, right: `(@)` },             // monocle
  Pair { left: `\#/`, right: `\#/`, link: "=" },  // shades
  Pair { left: `(@)`, right: `(@)` },             // goggling
  Pair { left: `{$}`, right: `{$}` },             // greedy
  Pair { left: `<@\`, right: `/@>` },             // glaring
]

pub const ears: [Beside; style_count] = [
  `(`,
  `[`,
  `{`,
  `<`,
  `@`,
  `((`,
  `(.`,
  `*(`,
  `(@`,
  `<(`,
  `=[`,
  `<<`,
]

// Only a tall portrait has room for `bridge`, above the tip.
pub data Nose { tip: Centered, bridge: Centered = "" }

pub const noses: [Nose; style_count] = [
  Nose { tip: `,` },                         // dot
  Nose { tip: `>`, bridge: `\  ` },          // pointed
  Nose { tip: `/_ `, bridge: `/` },          // sharp
  Nose { tip: `._.`, bridge: `|` },          // button
  Nose { tip: `(_)`, bridge: `| |` },        // round
  Nose { tip: `\_/`, bridge: `| |` },        // long
  Nose { tip: `/_\`, bridge: `|` },          // wedge
  Nose { tip: `(_._)`, bridge: `/ \` },      // flared
  Nose { tip: `<___ `, bridge: `_/ ` },      // beak
  Nose { tip: `(___)`, bridge: `) (` },      // bulb
  Nose { tip: `( : )`, bridge: `.-.` },      // snout
  Nose { tip: `(_/"\_)`, bridge: `/   \` },  // huge
]

pub const whiskers: [Centered; style_count] = [
  "",           // clean-shaven
  `.       .`,  // dimples
  `:       :`,  // freckles
  `"       "`,  // blush
  `.:.:.:.`,    // stubble
  `_.^._`,      // pencil
  `"""""`,      // bristles
  `#####`,      // brush
  `@~~^~~@`,    // handlebar
  `>==- -==<`,  // cat
  `{{{{|}}}}`,  // thicket
  `///|||\\\`,  // walrus
]

pub const mouths: [Centered; style_count] = [
  `---`,      // mild
  `'-'`,      // prim
  `\___/`,    // smile
  `.___/`,    // smirk
  `( )`,      // surprised
  `<===>`,    // lips
  `~~~~~`,    // queasy
  `\|_|_|/`,  // grin
  `.---.`,    // glum
  `[+++++]`,  // gritted
  `/^^^^^\`,  // snarl
  `\/---\/`,  // tusks
]
