import test_tabs { open_tab }
import ./herd { Ox, ring_size }
import ./testing/letters { can_spell }
import ./testing/playing { lose }

test "the list is in order, so no word is in it twice" {
  expect listed.size > 5500
  for at in 1..listed.size { expect listed[at - 1] < listed[at] }
}

// These are the copies that `stet accept` kept of each earlier list.
const first_list: [u8] = embed "../../saved/site/src/75914fe1e41c.embedded"
const second_list: [u8] = embed "../../saved/site/src/5fa93d05114b.embedded"

test "every word that counted before still counts" {
  earlier = each(first_list, second_list).utf8_lossy().lines().map(line => "{line}")
  counting = Set.of(listed)
  expect earlier.size > 3000 and earlier.filter(word => not counting.has(word)) == []
}

test "every word has three letters or more, and can be spelled in the ring" {
  for word in listed {
    expect 3 <= word.size < ring_size
    for letter in word.bytes {
      expect word.bytes.count(it => it == letter) <= Ox.all.count(ox => ox.letter == letter)
    }
  }
}

test is_fit {
  "HERD"          => true
  "OX"            => false
  "Herd"          => false
  "HERD\r"        => false
  "GRANDMOTHERLY" => false
  "TEMPLATE"      => true
  "TEATE"         => false
}

// Those of these real words that the herd could spell, but that wouldn't count.
fn left_out(real: [Text]) -> List<Text> {
  (letters, counting) = (Ox.all.map(ox => ox.letter), Set.of(listed))
  real
    .filter(word => 3 <= word.size < ring_size and can_spell(letters, word.bytes))
    .filter(word => not counting.has(word))
}

// The page's own sentences are a sample of everyday English that wasn't taken from the list.
test "every word that the page says counts, if the herd can spell it" with test_tabs {
  tab = open_tab("/")
  var said = tab.screen()
  for button in ["Rules", "Words", "New night"] {
    tab.click(button)
    said.add(" {tab.screen()}")
    tab.press("escape")
  }

  lose(tab)
  said.add(" {tab.screen()}")
  letters = said.upper_ascii().bytes.map(it => if it is 'A'..='Z' | '\'' { it } else { ' ' })
  spoken = letters.words().list().map(word => word.utf8_lossy())
  names = Ox.all.map(ox => ox.title.upper_ascii())
  expect spoken.has("HINT") and left_out(spoken).filter(word => not names.has(word)) == []
}

fn is_vowel(letter: u8) -> Bool { letter is 'A' | 'E' | 'I' | 'O' }

// The regular spelling of a stem with S, ED, ING, ER or EST.
fn inflected(stem: Str, ending: Str) -> Text {
  (front, last) = (stem.bytes[..stem.size - 1], stem[stem.size - 1])
  if ending == "S" {
    return if last == 'S' or stem.ends_with("SH") { "{stem}ES" } else { "{stem}S" }
  }

  is_after_vowel = is_vowel(front[front.size - 1])
  if last == 'E' and not (ending == "ING" and is_after_vowel) {
    return "{front.utf8_lossy()}{ending}"
  }

  is_doubled = is_after_vowel and not is_vowel(last) and front.count(is_vowel) == 1
  if is_doubled { "{stem}{Char(last)}{ending}" } else { "{stem}{ending}" }
}

// These look regular, but they're rare or aren't words. EARED doesn't come from a verb, for
// example.
const false_forms = """
  EARING HALES HALING HELMETING HONER LOATHS MASTING MOATING MODER NEES OARING PETALING RANGS REGALS
  SHING SLATTING STEEPLING TEENAGES TEETHS THES THROATING
  """

test "a word that's listed with one ending is listed with those that go with it" {
  counting = Set.of(listed)
  var implied = List<Text>()
  for (found, due) in [("ED", "S"), ("ED", "ING"), ("ING", "S"), ("EST", "ER")] {
    stems = listed.filter(stem => counting.has(inflected(stem, found)))
    implied.extend(stems.map(stem => inflected(stem, due)))
  }

  doubtful = false_forms.words().list()
  expect implied.has("HERDS") and left_out(implied).filter(word => not doubtful.has(word)) == []
}

const owners_words = """
  ADAPTER ADAPTING ADHERE ADMIRAL ADOPTING ADORING AEROPLANE AGAINST AGEISM AGEIST AGREEMENT AILMENT
  AIRPLANE ALGORITHM ALIAS ALONGSIDE ALTERNATE ALTOGETHER AMONGST AMORAL ANALOG ANTHER ANTIDOTE
  APOSTLE ARGOT ARMIES ASP ASPIRE ASPIRED ASTEROID ATHEISM ATHEIST ATRIA ATTIRED DAHLIA DAHLIAS DAIS
  DAMAGE DAMPS DARTING DASHING DATA DEALING DEIGN DEIGNS DEISM DEIST DELEGATE DEMEAN DEMEANS DEMISE
  DEMOTE DEMOTES DENIES DENTAL DENTIST DEPOSE DERAIL DERAILS DESPERATE DETENTE DETERGENT DETERMINE
  DIAGNOSE DIAGONAL DIAGRAM DIALOG DIAMETER DIETER DINAR DISAGREE DISTANT DITTO DOTAGE DRAGNET
  DRIEST EARLDOM EARLIEST EARSHOT EDEMA EERIEST EGOISM EGOIST ELATION ELEGANT EMIRATE EMITTED
  EMITTER ENDEAR ENDEARS ENTRAILS ENTRAP ENTRAPS ENTRIES EPISODE EPISTLE ERG ERGS ESPIED ESTRANGE
  ETHANE ETHANOL ETHEREAL GAITER GALORE GAMETE GARISH GARLAND GARNISH GENDER GENERALS GENERATE
  GENERATED GENIAL GENTEEL GENTLEST GERMANE GHOSTED GIMLET GIRDLE GIRDLES GLISTEN GLITTER GNARL
  GNARLED GNASH GOITER GOITRE GOLDEN GORSE GRADIENT GRADIENTS GRANOLA GRAPHITE GRATIS GREATEST
  GREMLIN GRIND GRINDS GRISTLE GROIN GROINS HAIRNET HANDLER HANDSET HANDSOME HARDEST HARDTOP HASP
  HEADLINE HEADSET HEARING HEDONIST HELIPAD HEMATITE HEREIN HERITAGE HEROINE HESITANT HOEING HOLDING
  HOLIER HOLIEST HOMELAND HOSTED HOTLINE IDS IMPLANT IMPORTANT IMPOSE INHALER INROAD INROADS INSET
  INTEGER INTEGRAL INTEREST INTO IRONED ISOMER ISOTHERM ITERATE LADE LADIES LADING LAIRD LAM LASHED
  LASHING LATRINE LEADING LEGATO LEI LEIS LEMONADE LENDER LENS LEOTARD LESION LETTING LIEGE LIGHTEST
  LIMO LIMOS LIMPET LIMPETS LINEAGE LIRA LISTENER LODGER LODGERS LOGIN LOSING MAESTRO MAGENTA MALIGN
  MANDATE MANHOLE MANTIS MARGINAL MARINA MARINATE MARITAL MARSHAL MARTIAL MASON MATINEE MATRON
  MATRONS MEALIER MEATIER MEDITATE MERINO META METAPHOR MILEAGE MINARET MINSTREL MISHAP MISLEAD
  MISLED MISREAD MODERATE MOHAIR MOTTLE MOTTLED NAPALM NATTER NEEDIER NETTED NIGHTMARE NODAL NOSIER
  NOTATE OILER OMITTED ONSIDE OPERAND OPTIMAL ORDAIN ORDAINS ORDEAL ORDEALS ORGANISM OSIER PAGEANT
  PARANOID PARASITE PARENTAL PARING PARISH PARTIAL PARTIES PARTISAN PASTIER PASTORAL PATERNAL PATINA
  PATINAS PEDANT PEDANTS PEDESTAL PEDIGREE PEERAGE PELMET PERMITTED PERSONA PERSONAL PERTAIN PESTLE
  PETTIER PETTING PHANTOM PHANTOMS PIANO PIANOS PILASTER PIMENTO PINATA PINHEAD PIONEER PISTE
  PLAINER PLAINT PLANER PLEASANT PLINTH PLINTHS PLOTTED POLENTA POLITER PONIES PORTEND PORTENT
  POSHER POSTAL POSTMAN POSTMEN POTASH POTENTIAL POTTING PRALINE PRATTLE PREDATE PRESTIGE PRESTO
  PRETEEN PRIMATE PRIMATES PROTEGE RADIAL RADIANT RADIATE RADISH RADON RAGTIME RAMPAGE RANDOM
  RATIONAL RATIONALE RATTAN REAGENT REALIGN REALISE REALISM REALIST REDIAL REGATTA REGENT REGENTS
  REGIMEN REGIMENT REGIONAL RELAID RELIANT RELIED RELIES REMAND REMODEL REMOTE REMOTES RENEGE
  REPAINT REPAST REPLANT REPLETE REPLIED REPLIES RESEND RESHAPE RESIN RESOLD RESPITE RESTATE RETIE
  RETIED RETIES RETOLD RHEOSTAT RIPOSTE ROADIE ROADIES ROMAINE ROSETTE ROTTING SALAMI SALIENT SAME
  SANDER SARONG SEDIMENT SEEDIER SEEING SEGMENTED SELDOM SEMINAR SEPARATE SERAPH SERENADE SETTER
  SETTING SHEETED SHEETING SHIELD SHINER SHOEING SIGMA SIGNER SILTED SINGLED SINGLET SLEEPIER
  SLEEPING SLEIGHT SLOTTED SMARTEN SMELTER SMIDGE SMIDGEN SMOLDER SOAPIER SOL SOMETHING SPAGHETTI
  SPANGLE SPARTAN SPATIAL SPATTER SPEEDING SPENDER SPHERE SPLATTER SPLENDOR SPLIT SPOTTED STAMEN
  STAMINA STARLET STARLING STARLIT STATION STEALING STEAMIER STEEPEN STERILE STERLING STEROID STILE
  STILTED STOMPING STONIER STRATA STRIATED STRIDENT STRING STROP TAILORED TALENTED TAMARIN TAMARIND
  TANGIER TARE TARES TARGETED TASTIER TATS TEARING TEATIME TEENAGE TELEGRAM TELEPHONE TEMPERED
  TEMPEST TERMINATE TERMITE TERMITES THEMED THERAPIST THERMOS THESPIAN THIRTEEN THREATEN THRONG
  THRONGS TIERED TIGHTS TINDER TING TIPSTER TITLED TOASTIER TOEING TOLERATE TOPSAIL TORMENT TOTALED
  TRAGEDIES TRAINEE TRAIPSE TRANSIT TRANSLATE TRANSMIT TRANSOM TRASHING TREADING TREASON TREATIES
  TREATISE TRESTLE TRIAGED TRIPLED TRIPLET TSARINA
  """

test "every word that the owner asked for counts" {
  asked = owners_words.words().list().map(word => "{word}")
  expect asked.size == 513 and asked.filter(word => not listed.has(word)) == []
}
