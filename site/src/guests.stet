// The guests, and the words that each of them is always half expecting to hear.
import json { Json }
import ./phrase { Pace, parse }

// A guest's pace is how they whisper, so it matters to whoever sits after them.
pub table Guest | title: Str      | pace: Pace {
  sailor        | "Captain Brine" | 1
  farmer        | "Farmer Furrow" | 1
  bishop        | "Bishop Pew"    | 1
  colonel       | "Colonel Blast" | 1
  judge         | "Judge Gavel"   | 1
  doctor        | "Doctor Lancet" | 2
  banker        | "Mr Sterling"   | 2
  chef          | "Chef Roux"     | 2
  explorer      | "Miss Atlas"    | 2
  medium        | "Madame Zora"   | 2
  soprano       | "Dame Aria"     | 3
}

pub Guest is Json

// A guest's words, with the favorite first. They're the same at every table.
pub fn Guest.interests(self) -> [Text] { all_interests[Int(self)] }

const all_interests: List<List<Text>> = Guest.all.map(guest => parse(ranking(guest)))

fn ranking(guest: Guest) -> Str {
  match guest {
    :sailor => """
      boat sail mast ship port deck crew tide wave fish cod rum sea fog net oar keel hull knot
      rope gull gale dock buoy helm hold bow cove reef seal crab eel tar map bay log wet damp lost
      sunk sink swim dive row tow haul moor land sand wind west mate bunk hook line bait pier raft
      leak wake foam tuna clam tug fin whale shark shore coast beach storm plank cabin chart chain
      squid
      """
    :farmer => """
      goat cow pig hen hay barn corn lamb bull calf sow ram ewe mud oat rye egg milk wool gate
      seed soil mule mare foal colt duck dog hog cat rat cart rake dig mow feed herd pen sty bale
      beet bean pea leek kale pear weed worm mole dung muck rain fat ripe farm crop boot hoof horn
      tail sack shed pond pail goose horse sheep wheat grain field straw mouse chick fence
      """
    :bishop => """
      soul sin pew nun monk pope hymn holy bell pray amen lord hell halo mass vow wed font robe
      veil dove lamb ark eve alms fast lent wine tomb evil good meek pure wise kind bad sect cult
      nave hope love save sing toll book word idol wing harp rite dean son see saint angel devil
      altar choir bless cross grace faith feast bible
      """
    :colonel => """
      war gun army tank fort bomb fire shot camp flag bold duel raid foe spy aim hit win arm ammo
      boot belt cap kit tent mess rank hero king moat wall mine bolt dart pike halt duck load lead
      hut men run red fell sack fuse keg loot mad march sword medal horse bugle brave troop shell
      spear drill
      """
    :judge => """
      law jail bail fine jury case oath wig cell rob sue lie liar thug cop con ban bar gang loot
      fake plea writ will rule fair just foul vice sane free hide nab mob deed heir wife clue fact
      dock lock cad fib mug fool tell suit court thief fraud trial crook guilt steal bribe cheat
      """
    :doctor => """
      cold ill pill flu rash bone gout sore pain cure dose ward bed leg arm toe ear eye lip hip
      rib gut gum jaw nose foot hand head hair neck chin shin skin lung back knee wart boil mole
      lump limp pale sick weak bald numb dead fit well heal cast germ scar vein jab bath nurse
      cough fever heart tooth brain spine chest
      """
    :banker => """
      gold cash bank loan debt coin bond tax fee pay buy sell sold rich poor mint bill cost rate
      fund deal save lend owe own bid bet sum net rent sale loss gain risk safe bust boom bull
      bear dear mean paid due cent dime note firm boss hire fire wage perk pawn yen money share
      stock price pound cheap broke trade house
      """
    :chef => """
      soup cake pie ham jam egg bun pan pot stew beef pork veal rice salt bake boil fry eat cook
      chop stir mash peel dice roll loaf tart meat meal dish bowl fork oven lard lime pear plum
      fig nut yam tea hot raw rare sour mild done bean mint sage food gin toast roast sauce cream
      gravy bread steak grill
      """
    :explorer => """
      lion map ape yak bear boar wolf seal frog toad moth wasp slug ant bee bug emu gnu elk fox
      deer hare swan puma mule cave peak hill lake pole dune bog camp tent trek hike roam ride
      hunt tame wild rare huge big lost tusk mane claw paw fur nest yeti boa tiger camel moose
      snake sloth swamp trail
      """
    :medium => """
      ghost moon fate omen doom dead tomb bat cat owl toad newt hex imp elf orb mist veil card
      palm star sign dark grim pale fear howl moan wail fang wand wolf crow bone soul seer odd
      gone evil rune web sad bury hood witch curse spell grave haunt beast troll broom charm
      """
    :soprano => """
      song sing aria solo duet note tune band harp horn tuba drum gong bass alto diva star fan wig
      gown hall show role cast bow hum loud flat high low soft clap boo kiss love rose lute oboe
      beat bar key hit fame vain ball jig opera stage voice piano dance waltz flute
      """
  }
}
