// The sprites that come with the console.
import json { Json }
import ./art { Art }

// Which drawing a sprite has. The page calls this its Picture.
pub table Kind | label: Str {
  knight       | "Knight"
  slime        | "Slime"
  mushroom     | "Mushroom"
  bat          | "Bat"
  coin         | "Coin"
  ghost        | "Ghost"
  bubble       | "Bubble"
  dragon       | "Dragon"
  coil         | "Coil"
  fireball     | "Fireball"
  alien        | "Alien"
  rocket       | "Rocket"
}

pub Kind is Json

pub fn Kind.art(self) -> read Art {
  match self {
    :knight => knight
    :slime => slime
    :mushroom => mushroom
    :bat => bat
    :coin => coin
    :ghost => ghost
    :bubble => bubble
    :dragon => dragon
    :coil => coil
    :fireball => fireball
    :alien => alien
    :rocket => rocket
  }
}

const knight = Art.parse("""
  ...rrr......
  ..rrrkkk..w.
  .rr.kwwwk.w.
  .r.kwwwwskw.
  ...kwkkkkkw.
  ...kwkykykw.
  ...kswwwskw.
  .kkkkssskyyy
  kbbbbkbbbku.
  kbyybkbbbsu.
  kbyybkyyyk..
  .kbbkbbbbk..
  ..kkskkksk..
  ...kssk.kssk
  """)

const slime = Art.parse("""
  ....pppp....
  ..ppllllpp..
  .plwwlllllp.
  .plwllllllp.
  pllkllkllllp
  pllkllkllllp
  plllllllllgp
  pgllkklllggp
  pggggggggggp
  .pppppppppp.
  """)

const mushroom = Art.parse("""
  ...kkkkkk...
  ..krrwwrrk..
  .krrrwwrrrk.
  kwwrrrrrrwwk
  kwwrrwwrrwwk
  krrrrwwrrrrk
  .kkkkkkkkkk.
  ..kwwwwwwk..
  ..kkwwkwwk..
  ..kkwwkwsk..
  ..kwwwwssk..
  .kuuk..kuuk.
  """)

const bat = Art.parse("""
  k....k..k....k
  kk...kkkk...kk
  kmk.kkkkkk.kmk
  kmmkkykkykkmmk
  kmmmkkkkkkmmmk
  kmkmkkwwkkmkmk
  kk.kk.kk.kk.kk
  k............k
  """)

const coin = Art.parse("""
  ..oooo..
  .oyyyyo.
  oywyyoyo
  oywyyoyo
  oywyyoyo
  oyyyyoyo
  .oyyyyo.
  ..oooo..
  """)

const ghost = Art.parse("""
  ....wwwwww....
  ..wwwwwwwwww..
  .wwwwwwwwwwww.
  .ww..wwww..ww.
  www..wwww..wwc
  www..wwww..wwc
  wwwwwwwwwwwwwc
  wwwwww..wwwwcc
  wwwwww..wwwwcc
  w.w.w.w.w.c.c.
  .w.w.w.w.c.c.c
  w.w.c.c.c.c.c.
  .c.c.c.c.c.c.c
  c...c...c...c.
  """)

const bubble = Art.parse("""
  .....cccccc.....
  ...cc......cc...
  ..c..........c..
  .c..ww........c.
  .c.w..........c.
  c..w...........c
  c..............c
  c..............c
  c..............b
  c..............b
  c............c.b
  .c...........cb.
  .c..........c.b.
  ..c.......cc.b..
  ...bb......bb...
  .....bbbbbb.....
  """)

const dragon = Art.parse("""
  .........yy...y.
  ........yy...yy.
  .....kkkyykkyy..
  ....krrrrrrrrk..
  .kkkrrwwrrrrrrk.
  krrrrrkwrrrrrrrk
  krkrrrrrrrrrrrrk
  krrrrrrrrrrrrrrk
  .kwkwkwkrrrrrrrk
  .......kkrrrrrrk
  ..kwkwkwkrrrrrok
  ..koooooorrrrok.
  ...kkkkkoooook..
  ........kkkkk...
  """)

const coil = Art.parse("""
  .....yy.....
  ....yyyy....
  ...kkyykk...
  ..krrrrrrk..
  .krorrrorrk.
  krrrorrrorrk
  krrrrrrrrrrk
  krrorrrorrrk
  krrrorrrorrk
  korrrrrrrrok
  .kooooooook.
  ..kyyyyyyk..
  ...kkkkkk...
  """)

const fireball = Art.parse("""
  ..rrrr..r.
  .rooooorr.
  royyyooorr
  oywwyyoor.
  royyyooorr
  .rooooor..
  ..rrrr..r.
  """)

const alien = Art.parse("""
  .y.......y.
  ..l.....l..
  ...lllll...
  .lllllllll.
  llwwlllwwll
  llwklllkwll
  lllllllllll
  .gglkkklgg.
  .g.g...g.g.
  g..g...g..g
  """)

const rocket = Art.parse("""
  .....r.....
  ....rrr....
  ....www....
  ...wwcws...
  ...wcbcs...
  ...wwcws...
  ..rwwwwsr..
  .rrwwwwsrr.
  rrrwwwssrrr
  rr..sss..rr
  r...oyo...r
  .....o.....
  """)
