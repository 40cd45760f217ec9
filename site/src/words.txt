AAH
AAHED
AAHING
AAHS
ADAGE
ADAGES
ADAGIO
ADAGIOS
ADAPT
ADAPTER
ADAPTERS
ADAPTING
ADAPTOR
ADAPTORS
ADAPTS
ADEPT
ADEPTS
ADHERE
ADHERENT
ADHERENTS
ADHERES
ADHERING
ADIOS
ADMAN
ADMEN
ADMIN
ADMINS
ADMIRAL
ADMIRALS
ADMIRE
ADMIRES
ADMIT
ADMITS
ADO
ADOPT
ADOPTER
ADOPTERS
ADOPTING
ADOPTS
ADORE
ADORES
ADORING
ADORN
ADORNS
ADROIT
ADS
AEGIS
AEON
AEONS
AERATE
AERATED
AERATES
AERATING
AERATION
AERIAL
AERIALS
AERIE
AERIES
AEROPLANE
AEROPLANES
AGAIN
AGAINST
AGAPE
AGAR
AGATE
AGATES
AGE
AGED
AGEISM
AGEIST
AGENDA
AGENDAS
AGENT
AGENTS
AGES
AGHAST
AGILE
AGITATE
AGITATED
AGITATES
AGITATOR
AGITATORS
AGO
AGONIES
AGONISE
AGONISED
AGORA
AGREE
AGREED
AGREEMENT
AGREEMENTS
AGREES
AHA
AHEAD
AHEM
AHOLD
AHS
AID
AIDE
AIDES
AIDS
AIL
AILED
AILERON
AILERONS
AILMENT
AILMENTS
AILS
AIM
AIMED
AIMS
AIR
AIRED
AIRHEAD
AIRHEADS
AIRMAN
AIRMEN
AIRPLANE
AIRPLANES
AIRS
AISLE
ALARM
ALARMED
ALARMING
ALARMIST
ALARMS
ALAS
ALDER
ALDERS
ALE
ALERT
ALERTED
ALERTING
ALERTS
ALES
ALGA
ALGAE
ALGORITHM
ALGORITHMS
ALIAS
ALIASED
ALIEN
ALIENATE
ALIENATED
ALIENATES
ALIENS
ALIGHT
ALIGHTED
ALIGHTS
ALIGN
ALIGNED
ALIGNS
ALIT
ALMOND
ALMONDS
ALMOST
ALMS
ALOE
ALOES
ALOHA
ALOHAS
ALONE
ALONG
ALONGSIDE
ALP
ALPHA
ALPHAS
ALPINE
ALPS
ALRIGHT
ALSO
ALTAR
ALTARS
ALTER
ALTERATION
ALTERATIONS
ALTERED
ALTERING
ALTERNATE
ALTERNATED
ALTERNATES
ALTERS
ALTO
ALTOGETHER
ALTOS
AMEN
AMEND
AMENDS
AMENS
AMID
AMIDE
AMIDES
AMIDST
AMIGO
AMIGOS
AMINE
AMINES
AMINO
AMNESIA
AMONG
AMONGST
AMORAL
AMP
AMPED
AMPERAGE
AMPERE
AMPERES
AMPERSAND
AMPHORA
AMPHORAE
AMPHORAS
AMPING
AMPLE
AMPLER
AMPLEST
AMPS
ANALOG
ANALOGIES
ANALOGS
ANATOMIES
AND
ANDS
ANEMIA
ANGEL
ANGELS
ANGER
ANGERED
ANGERS
ANGLE
ANGLED
ANGLER
ANGLERS
ANGLES
ANGORA
ANGORAS
ANGRIEST
ANGST
ANIMAL
ANIMALS
ANIMATE
ANIMATED
ANIMATES
ANIMATOR
ANIMATORS
ANIME
ANIMES
ANISE
ANISEED
ANODE
ANODES
ANODISE
ANOMALIES
ANOTHER
ANT
ANTE
ANTEATER
ANTEATERS
ANTED
ANTEDATE
ANTEDATES
ANTELOPE
ANTELOPES
ANTES
ANTHEM
ANTHEMS
ANTHER
ANTHERS
ANTI
ANTIDOTE
ANTIDOTES
ANTIHERO
ANTIHEROES
ANTIPASTO
ANTIPODAL
ANTIPODES
ANTLER
ANTLERS
ANTS
AORTA
AORTAS
APART
APARTHEID
APARTMENT
APARTMENTS
APE
APED
APES
APHID
APHIDS
APING
APNEA
APOGEE
APOGEES
APOSTATE
APOSTLE
APRON
APRONED
APRONS
APSE
APT
APTER
APTEST
ARDENT
ARE
AREA
AREAS
ARENA
ARENAS
ARGON
ARGOT
ARGOTS
ARIA
ARIAS
ARID
ARIGHT
ARISE
ARISEN
ARM
ARMED
ARMHOLE
ARMHOLES
ARMIES
ARMING
ARMLET
ARMLETS
ARMPIT
ARMPITS
ARMS
AROMA
AROMAS
AROSE
ARSENAL
ARSON
ART
ARTISAN
ARTIST
ARTISTE
ARTS
ASH
ASHAMED
ASHEN
ASHORE
ASHRAM
ASIDE
ASLANT
ASLEEP
ASP
ASPEN
ASPHALT
ASPHALTED
ASPHALTING
ASPIRANT
ASPIRATE
ASPIRATED
ASPIRE
ASPIRED
ASTER
ASTERN
ASTEROID
ASTHMA
ASTIR
ASTRAL
ASTRIDE
ATE
ATELIER
ATHEISM
ATHEIST
ATHLETE
ATHLETES
ATLAS
ATMOSPHERE
ATOM
ATOMISE
ATOMISED
ATOMISER
ATOMS
ATONAL
ATONE
ATONED
ATONES
ATOP
ATRIA
ATRIAL
ATROPHIED
ATROPHIES
ATTAIN
ATTAINED
ATTAINS
ATTEND
ATTENDEE
ATTENDEES
ATTENDS
ATTIRE
ATTIRED
ATTIRES
DAEMON
DAEMONS
DAHLIA
DAHLIAS
DAIS
DAL
DALE
DALES
DALS
DAM
DAMAGE
DAMAGES
DAME
DAMES
DAMN
DAMNS
DAMP
DAMPEN
DAMPENER
DAMPENERS
DAMPENS
DAMPER
DAMPERS
DAMPEST
DAMPING
DAMPS
DAMS
DAMSEL
DAMSON
DANG
DANGER
DANGERS
DANGLE
DANGLES
DARE
DARES
DARING
DARLING
DARLINGS
DARN
DARNS
DART
DARTING
DARTS
DASH
DASHING
DATA
DATE
DATELINE
DATELINES
DATES
DATING
DEAL
DEALER
DEALERS
DEALING
DEALINGS
DEALS
DEALT
DEAN
DEANS
DEAR
DEAREST
DEARIE
DEARIES
DEARS
DEARTH
DEATH
DEATHS
DEEM
DEEMING
DEEMS
DEEP
DEEPEN
DEEPENS
DEEPER
DEEPEST
DEEPS
DEER
DEGREE
DEGREES
DEIGN
DEIGNS
DEISM
DEIST
DELEGATE
DELEGATES
DELEGATION
DELEGATIONS
DELETE
DELETES
DELETING
DELETION
DELETIONS
DELI
DELIGHT
DELIGHTS
DELINEATE
DELINEATES
DELIS
DELIST
DELTA
DELTAS
DEMEAN
DEMEANOR
DEMEANORS
DEMEANS
DEMERIT
DEMERITS
DEMISE
DEMO
DEMOING
DEMOLISH
DEMON
DEMONISE
DEMONS
DEMONSTRATE
DEMORALISE
DEMOS
DEMOTE
DEMOTES
DEMOTING
DEN
DENIAL
DENIALS
DENIER
DENIES
DENIM
DENIMS
DENOTE
DENOTES
DENS
DENSE
DENSER
DENT
DENTAL
DENTIST
DENTS
DEPART
DEPARTING
DEPARTMENT
DEPARTMENTS
DEPARTS
DEPLETE
DEPLETES
DEPLETING
DEPLETION
DEPLETIONS
DEPLORE
DEPLORES
DEPLORING
DEPORT
DEPORTEE
DEPORTEES
DEPORTING
DEPORTMENT
DEPORTS
DEPOSE
DEPOSING
DEPOSIT
DEPOT
DEPOTS
DEPTH
DEPTHS
DERAIL
DERAILS
DERANGE
DERANGES
DERMAL
DERMIS
DESALINATE
DESERT
DESERTING
DESIGN
DESIGNATE
DESIGNER
DESIRE
DESOLATE
DESOLATING
DESPAIR
DESPERATE
DESPITE
DESPOIL
DESPOT
DESTINE
DETAIL
DETAILS
DETAIN
DETAINEE
DETAINEES
DETAINER
DETAINS
DETANGLE
DETENTE
DETENTES
DETER
DETERGENT
DETERGENTS
DETERMINE
DETERMINES
DETERS
DETEST
DETESTING
DETHRONE
DETHRONES
DETONATE
DETONATES
DETRIMENT
DETRIMENTAL
DETRIMENTS
DHAL
DHOTI
DHOTIS
DIAGNOSE
DIAGONAL
DIAGONALS
DIAGRAM
DIAGRAMS
DIAL
DIALER
DIALERS
DIALOG
DIALOGS
DIALS
DIAMETER
DIAMETERS
DIAPER
DIAPERS
DIASPORA
DIATOM
DIATOMS
DIE
DIES
DIESEL
DIET
DIETER
DIETERS
DIETS
DIG
DIGEST
DIGRAPH
DIGRAPHS
DIGS
DILATE
DILATES
DIM
DIME
DIMES
DIMPLE
DIMPLES
DIMS
DIN
DINAR
DINARS
DINE
DINER
DINERS
DINES
DING
DINGO
DINGOES
DINGOS
DINGS
DINS
DINT
DIORAMA
DIORAMAS
DIP
DIPLOMA
DIPLOMAS
DIPLOMAT
DIPLOMATS
DIPS
DIRE
DIREST
DIRGE
DIRGES
DIRT
DISAGREE
DISARM
DISH
DISHPAN
DISHRAG
DISMAL
DISMANTLE
DISPARAGE
DISPARATE
DISPEL
DISPORT
DISTAL
DISTANT
DISTORT
DITHER
DITHERS
DITTO
DITTOS
DOE
DOER
DOERS
DOES
DOG
DOGE
DOGES
DOGMA
DOGMAS
DOGS
DOING
DOLE
DOLES
DOLING
DOLMA
DOLMAS
DOLMEN
DOLMENS
DOLPHIN
DOLPHINS
DOLT
DOLTS
DOMAIN
DOMAINS
DOME
DOMES
DOMINATE
DOMINATES
DOMING
DON
DONATE
DONATES
DONE
DONGLE
DONGLES
DONS
DOPAMINE
DOPE
DOPER
DOPERS
DOPES
DOPIER
DOPIEST
DOPING
DORM
DORMANT
DORMS
DORSAL
DOS
DOSA
DOSAGE
DOSE
DOSING
DOST
DOT
DOTAGE
DOTE
DOTES
DOTH
DOTING
DOTS
DOTTIER
DOTTING
DRAG
DRAGNET
DRAGNETS
DRAGON
DRAGONS
DRAGS
DRAIN
DRAINAGE
DRAINS
DRAM
DRAMA
DRAMAS
DRAMATISE
DRAMATIST
DRAMS
DRAPE
DRAPES
DRAPING
DRAT
DREAM
DREAMIEST
DREAMING
DREAMS
DREAMT
DREGS
DRIES
DRIEST
DRIP
DRIPS
DRONE
DRONES
DROP
DROPLET
DROPLETS
DROPS
EAGER
EAGLE
EAGLES
EAGLET
EAGLETS
EAR
EARED
EARHOLE
EARL
EARLDOM
EARLDOMS
EARLIEST
EARLS
EARN
EARNED
EARNEST
EARNS
EARPHONE
EARPHONES
EARS
EARSHOT
EARTH
EARTHED
EARTHEN
EARTHIEST
EARTHING
EARTHLING
EARTHLINGS
EARTHS
EASE
EASED
EASEL
EASIER
EASING
EAST
EASTERN
EAT
EATEN
EATER
EATERIES
EATERS
EATING
EATS
EDEMA
EDEMAS
EDGE
EDGER
EDGERS
EDGES
EDGIER
EDGIEST
EDIT
EDITOR
EDITORS
EDITS
EEL
EELS
EERIE
EERIEST
EGO
EGOISM
EGOIST
EGOMANIA
EGOS
EGOTISM
EGOTIST
EGRET
EGRETS
EIDER
EIDERS
EIGHT
EIGHTEEN
EIGHTEENS
EIGHTS
EITHER
ELAN
ELAND
ELANDS
ELAPSE
ELAPSED
ELAPSING
ELATE
ELATED
ELATES
ELATING
ELATION
ELDER
ELDERS
ELDEST
ELEGANT
ELEGIES
ELEMENT
ELEMENTS
ELEPHANT
ELEPHANTS
ELIDE
ELIDES
ELITE
ELITES
ELM
ELMS
ELONGATE
ELONGATED
ELONGATES
ELOPE
ELOPED
ELOPEMENT
ELOPEMENTS
ELOPES
ELOPING
ELSE
EMAIL
EMAILED
EMAILS
EMANATE
EMANATED
EMANATES
EMEND
EMENDS
EMERALD
EMERALDS
EMERGE
EMERGED
EMERGENT
EMERGES
EMIGRANT
EMIGRANTS
EMIGRATE
EMIGRATED
EMIGRATES
EMIGRE
EMIGRES
EMIR
EMIRATE
EMIRATES
EMIRS
EMIT
EMITS
EMITTED
EMITTER
EMITTERS
EMO
EMOS
EMOTE
EMOTED
EMOTES
EMOTING
EMPATH
EMPATHISE
EMPATHISED
EMPATHS
EMPIRE
EMPIRES
EMPORIA
EMPTIED
EMPTIER
EMPTIES
EMPTIEST
ENAMEL
ENAMELED
ENAMELS
END
ENDEAR
ENDEARS
ENDGAME
ENDGAMES
ENDORSE
ENDS
ENEMA
ENEMAS
ENEMIES
ENERGIES
ENERGISE
ENERGISED
ENIGMA
ENIGMAS
ENLARGE
ENLARGED
ENLARGES
ENLIST
ENLISTED
ENRAGE
ENRAGED
ENRAGES
ENROL
ENROLS
ENTAIL
ENTAILED
ENTAILS
ENTER
ENTERED
ENTERS
ENTHRAL
ENTHRALS
ENTIRE
ENTITLE
ENTITLED
ENTITLES
ENTRAILS
ENTRAP
ENTRAPS
ENTREAT
ENTREATIES
ENTREATS
ENTREE
ENTREES
ENTRIES
EON
EONS
EPEE
EPEES
EPHEMERA
EPHEMERAL
EPIDERMAL
EPIGRAM
EPIGRAMS
EPISODE
EPISTLE
EPITHET
EPITHETS
EPITOME
EPITOMES
EPSILON
ERA
ERAS
ERASE
ERASED
ERASING
ERE
ERG
ERGO
ERGS
ERMINE
ERMINES
ERODE
ERODES
ERODING
ESPIED
ESPIONAGE
ESPLANADE
ESTATE
ESTEEM
ESTEEMING
ESTER
ESTIMATE
ESTIMATED
ESTIMATOR
ESTRANGE
ESTRANGED
ESTROGEN
ETA
ETAS
ETERNAL
ETHANE
ETHANOL
ETHER
ETHEREAL
ETHERS
ETHOS
GAD
GADS
GAIN
GAINED
GAINS
GAIT
GAITED
GAITER
GAITERS
GAITS
GAL
GALA
GALAS
GALE
GALENA
GALES
GALORE
GALOSH
GALS
GAME
GAMED
GAMEPAD
GAMEPADS
GAMER
GAMERS
GAMES
GAMEST
GAMESTER
GAMETE
GAMETES
GAMIER
GAMIEST
GANDER
GANDERS
GANTRIES
GAOL
GAOLED
GAOLER
GAOLERS
GAOLS
GAP
GAPE
GAPED
GAPES
GAPS
GAR
GARDEN
GARDENS
GARISH
GARLAND
GARLANDS
GARMENT
GARMENTS
GARNET
GARNETS
GARNISH
GARNISHED
GARS
GAS
GASH
GASHED
GASMAN
GASMEN
GASOLINE
GASP
GASPED
GATE
GATED
GATEPOST
GATES
GATHER
GATHERED
GATHERS
GATOR
GATORS
GEAR
GEARED
GEARS
GEE
GEESE
GEISHA
GEL
GELATIN
GELATINE
GELATINS
GELATO
GELATOS
GELD
GELDS
GELID
GELS
GEM
GEMS
GEMSTONE
GENDER
GENDERS
GENE
GENERA
GENERAL
GENERALS
GENERATE
GENERATED
GENERATES
GENES
GENIAL
GENIE
GENIES
GENOME
GENOMES
GENRE
GENRES
GENT
GENTEEL
GENTILE
GENTILES
GENTLE
GENTLER
GENTLEST
GENTS
GEODE
GEODES
GEOMETRIES
GEOTHERMAL
GERM
GERMANE
GERMINATE
GERMINATED
GERMINATES
GERMS
GESTALT
GESTATE
GESTATED
GESTATION
GET
GETS
GETTER
GETTERS
GHASTLIER
GHETTO
GHETTOES
GHETTOS
GHOST
GHOSTED
GHOSTIER
GHOSTLIER
GIANT
GIANTS
GILD
GILDER
GILDERS
GILDS
GILT
GILTS
GIMLET
GIMLETS
GIN
GINS
GIRD
GIRDLE
GIRDLES
GIRDS
GIRL
GIRLS
GIRT
GIRTED
GIRTH
GIRTHS
GIRTS
GIST
GLAD
GLADE
GLADES
GLADIATOR
GLADIATORS
GLAM
GLAMOR
GLAMORISE
GLAMORISED
GLAND
GLANDS
GLARE
GLARED
GLARES
GLEAM
GLEAMED
GLEAMS
GLEAN
GLEANED
GLEANER
GLEANERS
GLEANS
GLEE
GLEES
GLEN
GLENS
GLIDE
GLIDER
GLIDERS
GLIDES
GLIMPSE
GLIMPSED
GLINT
GLINTED
GLINTS
GLISTEN
GLISTENED
GLITTER
GLITTERED
GLITTERS
GLOAT
GLOATED
GLOATS
GLOP
GLORIED
GLORIES
GLOTTIS
GNARL
GNARLED
GNARLIEST
GNARLS
GNASH
GNASHED
GNAT
GNATS
GNOME
GNOMES
GOAD
GOADS
GOAL
GOALIE
GOALIES
GOALS
GOAT
GOATEE
GOATEES
GOATHERD
GOATHERDS
GOATS
GOD
GODLIER
GODLIEST
GODPARENT
GODPARENTS
GODS
GOER
GOERS
GOES
GOITER
GOITERS
GOITRE
GOITRES
GOLD
GOLDEN
GOLDMINE
GOLDMINES
GOLDS
GOLDSMITH
GOLEM
GOLEMS
GONAD
GONADS
GONE
GONER
GONERS
GOPHER
GOPHERS
GORE
GORED
GORES
GORIEST
GORSE
GOSH
GOT
GOTH
GOTHS
GOTTEN
GRADATION
GRADATIONS
GRADE
GRADES
GRADIENT
GRADIENTS
GRAIL
GRAILS
GRAIN
GRAINED
GRAINS
GRAM
GRAMS
GRAN
GRAND
GRANDEE
GRANDEES
GRANDEST
GRANDIOSE
GRANDMA
GRANDMAS
GRANDPA
GRANDPAS
GRANDS
GRANITE
GRANITES
GRANOLA
GRANOLAS
GRANS
GRANT
GRANTED
GRANTEE
GRANTEES
GRANTS
GRAPE
GRAPES
GRAPESHOT
GRAPH
GRAPHED
GRAPHEME
GRAPHEMES
GRAPHITE
GRAPHS
GRASP
GRASPED
GRATE
GRATED
GRATES
GRATIN
GRATINS
GRATIS
GREASE
GREASED
GREAT
GREATEST
GREATS
GREEDIEST
GREEN
GREENED
GREENEST
GREENISH
GREENS
GREET
GREETED
GREETS
GREMLIN
GREMLINS
GRID
GRIDS
GRIM
GRIME
GRIN
GRIND
GRINDS
GRINS
GRIP
GRIPE
GRIPED
GRIPES
GRIPS
GRIST
GRISTLE
GRIT
GRITS
GRITTED
GROAN
GROANED
GROANS
GROAT
GROATS
GROIN
GROINS
GROPE
GROPED
GROPES
HAD
HADRON
HADRONS
HAG
HAGS
HAIL
HAILED
HAILS
HAILSTONE
HAILSTORM
HAIR
HAIRDO
HAIRDOS
HAIRED
HAIRNET
HAIRNETS
HAIRS
HALE
HALED
HALIDE
HALIDES
HALITE
HALO
HALOED
HALOES
HALOGEN
HALOGENS
HALOING
HALOS
HALT
HALTED
HALTER
HALTERS
HALTING
HALTS
HAM
HAMLET
HAMLETS
HAMPER
HAMPERED
HAMPERING
HAMPERS
HAMS
HAMSTER
HAMSTRING
HAND
HANDGRIP
HANDGRIPS
HANDIER
HANDIEST
HANDLE
HANDLER
HANDLERS
HANDLES
HANDRAIL
HANDRAILS
HANDS
HANDSET
HANDSOME
HANDSOMER
HANG
HANGAR
HANGARS
HANGED
HANGER
HANGERS
HANGS
HARD
HARDEN
HARDENS
HARDEST
HARDIEST
HARDLINE
HARDTOP
HARDTOPS
HARE
HARED
HAREM
HAREMS
HARES
HARING
HARM
HARMED
HARMING
HARMONIES
HARMONISE
HARMONISED
HARMS
HARP
HARPED
HARPING
HARPIST
HARPS
HART
HARTS
HAS
HASP
HAST
HASTE
HASTEN
HASTENED
HASTIER
HAT
HATE
HATED
HATER
HATERS
HATES
HATING
HATPIN
HATPINS
HATRED
HATREDS
HATS
HATSTAND
HATTED
HATTER
HATTERS
HATTING
HEAD
HEADER
HEADERS
HEADGEAR
HEADIER
HEADIEST
HEADING
HEADINGS
HEADLAMP
HEADLAMPS
HEADLINE
HEADLINER
HEADLINERS
HEADLINES
HEADLONG
HEADMAN
HEADMASTER
HEADMEN
HEADPIN
HEADPINS
HEADREST
HEADS
HEADSET
HEADSTONE
HEADSTRONG
HEAL
HEALED
HEALER
HEALERS
HEALING
HEALS
HEAP
HEAPED
HEAPING
HEAPS
HEAR
HEARD
HEARING
HEARINGS
HEARS
HEARSE
HEART
HEARTEN
HEARTENED
HEARTENS
HEARTIES
HEARTIEST
HEARTLAND
HEARTLANDS
HEARTS
HEAT
HEATED
HEATER
HEATERS
HEATING
HEATS
HEDGE
HEDGES
HEDONISM
HEDONIST
HEED
HEEDING
HEEDS
HEEL
HEELED
HEELING
HEELS
HEIR
HEIRS
HEIST
HELD
HELIPAD
HELIPADS
HELIPORT
HELIPORTS
HELM
HELMED
HELMET
HELMETED
HELMETS
HELMING
HELMS
HELP
HELPED
HELPER
HELPERS
HELPING
HELPS
HEM
HEMATITE
HEMLINE
HEMLINES
HEMP
HEMPEN
HEMS
HEN
HENS
HEPTAGON
HEPTAGONS
HER
HERALD
HERALDING
HERALDS
HERD
HERDING
HERDS
HERE
HEREIN
HERETO
HERITAGE
HERITAGES
HERMIT
HERMITAGE
HERMITAGES
HERMITS
HERNIA
HERNIAS
HERO
HEROES
HEROIN
HEROINE
HEROINES
HEROISM
HERON
HERONS
HERPES
HERS
HESITANT
HESITATE
HESITATED
HID
HIDE
HIDER
HIDERS
HIDES
HIE
HIED
HIES
HILT
HILTS
HIM
HIND
HINDER
HINDERS
HINDMOST
HINDS
HINGE
HINGED
HINGES
HINT
HINTED
HINTS
HIP
HIPS
HIPSTER
HIRE
HIRED
HIRES
HIS
HISTOGRAM
HIT
HITS
HITTER
HITTERS
HOAGIE
HOAGIES
HOAR
HOARD
HOARDING
HOARDS
HOARIEST
HOARSE
HOD
HODS
HOE
HOED
HOEING
HOES
HOG
HOGS
HOGTIE
HOGTIED
HOGTIES
HOIST
HOISTED
HOLD
HOLDER
HOLDERS
HOLDING
HOLDINGS
HOLDS
HOLE
HOLED
HOLES
HOLIER
HOLIEST
HOLING
HOLSTER
HOLSTERED
HOLSTERING
HOMAGE
HOMAGES
HOME
HOMED
HOMEGIRL
HOMEGIRLS
HOMELAND
HOMELANDS
HOMELIER
HOMELIEST
HOMEPAGE
HOMEPAGES
HOMER
HOMERED
HOMERING
HOMERS
HOMES
HOMESTEAD
HOMIE
HOMIER
HOMIES
HOMIEST
HOMING
HONE
HONED
HONES
HONEST
HOP
HOPE
HOPED
HOPES
HOPING
HOPS
HORDE
HORDES
HORN
HORNED
HORNET
HORNETS
HORNS
HORSE
HORSED
HORSEMAN
HORSEMEN
HORSETAIL
HORSING
HOSE
HOSED
HOSIER
HOSING
HOSPITAL
HOST
HOSTA
HOSTAGE
HOSTED
HOSTEL
HOSTILE
HOSTING
HOT
HOTEL
HOTELIER
HOTELIERS
HOTELS
HOTLINE
HOTLINES
HOTPLATE
HOTPLATES
HOTTER
IDEA
IDEAL
IDEALS
IDEAS
IDEOGRAM
IDEOGRAMS
IDEOGRAPH
IDEOGRAPHS
IDES
IDLE
IDLER
IDLERS
IDLES
IDLEST
IDOL
IDOLATER
IDOLATERS
IDOLS
IDS
IGNORE
IGNORED
IGNORES
IMAGE
IMAGED
IMAGES
IMP
IMPALA
IMPALAS
IMPALE
IMPALED
IMPALES
IMPANEL
IMPANELED
IMPANELS
IMPART
IMPARTED
IMPARTS
IMPASTO
IMPEDE
IMPEDES
IMPEL
IMPELS
IMPEND
IMPENDS
IMPERSONAL
IMPERSONATE
IMPLANT
IMPLANTED
IMPLANTS
IMPLODE
IMPLODES
IMPLORE
IMPLORED
IMPLORES
IMPORT
IMPORTANT
IMPORTED
IMPORTS
IMPOSE
IMPOSED
IMPOST
IMPOSTER
IMPOTENT
IMPREGNATE
IMPREGNATED
IMPREGNATES
IMPS
INAPT
INEPT
INERT
INGEST
INGESTED
INGOT
INGOTS
INGRATE
INGRATES
INHALE
INHALED
INHALER
INHALERS
INHALES
INLET
INLETS
INMATE
INMATES
INMOST
INROAD
INROADS
INS
INSEAM
INSERT
INSERTED
INSET
INSHORE
INSOLE
INSTATE
INSTATED
INSTEAD
INSTEP
INTEGER
INTEGERS
INTEGRAL
INTEGRALS
INTEGRATE
INTEGRATED
INTEGRATES
INTER
INTEREST
INTERESTED
INTERLOPE
INTERPOLATE
INTERPOSE
INTERPOSED
INTERS
INTO
INTRO
INTROS
ION
IONS
IOTA
IOTAS
IRATE
IRE
IRON
IRONED
IRONS
ISLAND
ISLANDER
ISLE
ISLET
ISM
ISOLATE
ISOLATED
ISOMER
ISOTHERM
ITEM
ITEMS
ITERATE
ITERATED
ITERATES
ITS
LAD
LADE
LADEN
LADES
LADIES
LADING
LADS
LAG
LAGER
LAGERS
LAGS
LAID
LAIN
LAIR
LAIRD
LAIRDS
LAIRS
LAM
LAMA
LAMAS
LAME
LAMED
LAMENT
LAMENTED
LAMENTS
LAMER
LAMES
LAMEST
LAMINATE
LAMINATED
LAMINATES
LAMING
LAMP
LAMPS
LAMPSHADE
LAMS
LAND
LANDER
LANDERS
LANDS
LANE
LANES
LAP
LAPIS
LAPS
LAPSE
LAPSED
LAPSING
LARD
LARDING
LARDS
LARGE
LARGEST
LARGISH
LARIAT
LARIATS
LASAGNE
LASER
LASERED
LASERING
LASH
LASHED
LASHING
LAST
LASTED
LASTING
LATE
LATENT
LATER
LATEST
LATH
LATHE
LATHER
LATHERED
LATHERING
LATHERS
LATHES
LATHS
LATRINE
LATRINES
LATTE
LATTER
LATTES
LEA
LEAD
LEADEN
LEADER
LEADERS
LEADERSHIP
LEADING
LEADS
LEAN
LEANED
LEANER
LEANEST
LEANS
LEANT
LEAP
LEAPED
LEAPER
LEAPERS
LEAPING
LEAPS
LEAPT
LEARN
LEARNED
LEARNS
LEARNT
LEAS
LEASE
LEASED
LEASH
LEASHED
LEASHING
LEASING
LEAST
LED
LEDGE
LEDGER
LEDGERS
LEDGES
LEE
LEER
LEERED
LEERIEST
LEERING
LEERS
LEES
LEG
LEGATE
LEGATES
LEGATION
LEGATIONS
LEGATO
LEGEND
LEGENDS
LEGION
LEGIONS
LEGIT
LEGS
LEI
LEIS
LEMON
LEMONADE
LEMONADES
LEMONS
LEND
LENDER
LENDERS
LENDS
LENGTH
LENGTHIER
LENGTHIEST
LENGTHS
LENS
LENT
LEOPARD
LEOPARDS
LEOTARD
LEOTARDS
LEPTON
LEPTONS
LESION
LEST
LET
LETHARGIES
LETS
LETTER
LETTERED
LETTERHEAD
LETTERHEADS
LETTERING
LETTERS
LETTING
LETTINGS
LIANA
LIANAS
LIAR
LIARS
LID
LIDO
LIDOS
LIDS
LIE
LIED
LIEGE
LIEGES
LIEN
LIENS
LIES
LIGAMENT
LIGAMENTS
LIGER
LIGERS
LIGHT
LIGHTED
LIGHTEN
LIGHTENED
LIGHTENS
LIGHTER
LIGHTERS
LIGHTEST
LIGHTS
LIME
LIMEADE
LIMEADES
LIMED
LIMES
LIMESTONE
LIMN
LIMNED
LIMNS
LIMO
LIMOS
LIMP
LIMPED
LIMPER
LIMPEST
LIMPET
LIMPETS
LIMPS
LINE
LINEAGE
LINEAGES
LINEAR
LINED
LINER
LINERS
LINES
LINGER
LINGERED
LINGERS
LINGO
LINGOS
LINSEED
LINT
LION
LIONHEART
LIONHEARTED
LIONHEARTS
LIONS
LIP
LIPREAD
LIPREADS
LIPS
LIRA
LIRAS
LIRE
LISP
LISPED
LIST
LISTED
LISTEN
LISTENED
LISTENER
LIT
LITE
LITER
LITERATE
LITERS
LITHE
LITHER
LITHEST
LITRE
LITRES
LITTER
LITTERED
LITTERS
LOAD
LOADER
LOADERS
LOADING
LOADS
LOAM
LOAMIER
LOAMIEST
LOAMS
LOAN
LOANED
LOANER
LOANERS
LOANS
LOATH
LOATHE
LOATHED
LOATHES
LOATHING
LODE
LODES
LODESTAR
LODGE
LODGER
LODGERS
LODGES
LOG
LOGARITHM
LOGARITHMS
LOGIN
LOGINS
LOGS
LOIN
LOINS
LOITER
LOITERED
LOITERS
LONE
LONER
LONERS
LONG
LONGED
LONGER
LONGEST
LONGHAIR
LONGHAIRED
LONGHAIRS
LONGS
LONGSHIP
LONGTIME
LOP
LOPE
LOPED
LOPES
LOPING
LOPS
LORD
LORDING
LORDS
LORDSHIP
LORE
LORIS
LOSE
LOSER
LOSING
LOST
LOT
LOTH
LOTS
LOTTERIES
MAD
MADE
MADRIGAL
MADRIGALS
MAESTRO
MAG
MAGE
MAGENTA
MAGENTAS
MAGES
MAGI
MAGISTRATE
MAGNATE
MAGNATES
MAGNESIA
MAGNET
MAGNETISE
MAGNETISED
MAGNETO
MAGNETOS
MAGNETS
MAGNOLIA
MAGNOLIAS
MAGPIE
MAGPIES
MAGS
MAID
MAIDEN
MAIDENS
MAIDS
MAIL
MAILED
MAILER
MAILERS
MAILS
MAIN
MAINS
MALADIES
MALADROIT
MALAISE
MALE
MALES
MALIGN
MALIGNED
MALIGNS
MALINGER
MALINGERED
MALINGERS
MALT
MALTED
MALTIER
MALTIEST
MALTING
MALTREAT
MALTREATED
MALTREATING
MALTREATS
MALTS
MAN
MANAGE
MANAGED
MANAGER
MANAGERS
MANAGES
MANATEE
MANATEES
MANDATE
MANDATES
MANE
MANED
MANES
MANGA
MANGAS
MANGE
MANGER
MANGERS
MANGIER
MANGIEST
MANGLE
MANGLED
MANGLES
MANGO
MANGOES
MANGOS
MANHOLE
MANHOLES
MANIA
MANIAS
MANLIER
MANLIEST
MANOR
MANORIAL
MANORS
MANS
MANSE
MANTA
MANTAS
MANTEL
MANTELS
MANTIS
MANTLE
MANTLED
MANTLES
MANTRA
MANTRAP
MANTRAPS
MANTRAS
MAP
MAPLE
MAPLES
MAPS
MAR
MARATHON
MARATHONS
MARE
MARES
MARGIN
MARGINAL
MARGINS
MARIGOLD
MARIGOLDS
MARINA
MARINADE
MARINADES
MARINAS
MARINATE
MARINATED
MARINATES
MARINE
MARINES
MARIONETTE
MARIONETTES
MARITAL
MARL
MARLIN
MARLINS
MARS
MARSH
MARSHAL
MARSHALED
MARSHALING
MARSHLAND
MART
MARTEN
MARTENS
MARTIAL
MARTIN
MARTINET
MARTINETS
MARTINS
MARTS
MAS
MASH
MASHED
MASHING
MASON
MAST
MASTED
MASTER
MASTERED
MASTERING
MASTHEAD
MAT
MATADOR
MATADORS
MATE
MATED
MATERIAL
MATERIALS
MATERNAL
MATES
MATH
MATHS
MATINEE
MATINEES
MATING
MATINS
MATRON
MATRONS
MATS
MATT
MATTE
MATTED
MATTER
MATTERED
MATTERING
MATTERS
MATTES
MATTING
MATTS
MEAD
MEADS
MEAGER
MEAGRE
MEAL
MEALIER
MEALIEST
MEALS
MEAN
MEANDER
MEANDERS
MEANER
MEANEST
MEANIE
MEANIES
MEANS
MEANT
MEAT
MEATHEAD
MEATHEADS
MEATIER
MEATIEST
MEATS
MEDAL
MEDALIST
MEDALS
MEDIA
MEDIAL
MEDIAN
MEDIANS
MEDIATE
MEDIATES
MEDIATOR
MEDIATORS
MEDITATE
MEDITATES
MEET
MEETING
MEETINGS
MEETS
MEGA
MEGALITH
MEGALITHS
MEGAPHONE
MEGAPHONES
MEGASTAR
MEGATON
MEGATONS
MEH
MELANGE
MELANGES
MELD
MELDING
MELDS
MELEE
MELEES
MELODIES
MELON
MELONS
MELT
MELTED
MELTING
MELTS
MEN
MENAGERIE
MENAGERIES
MEND
MENDER
MENDERS
MENDS
MENHIR
MENHIRS
MENIAL
MENIALS
MENORAH
MENORAHS
MENTAL
MENTEE
MENTEES
MENTHOL
MENTOR
MENTORED
MENTORS
MERE
MERES
MEREST
MERGE
MERGED
MERGES
MERINO
MERINOS
MERIT
MERITED
MERITS
MERLIN
MERLINS
MERLOT
MERLOTS
MESA
MESH
MESHED
MESHING
MESON
MET
META
METAL
METALS
METAPHOR
METAPHORS
METE
METED
METEOR
METEORITE
METEORITES
METEORS
METER
METERED
METERING
METERS
METES
METHADONE
METHANE
METHANOL
METHOD
METHODS
METIER
METING
METRE
METRES
METRO
METROS
METTLE
MID
MIDGE
MIDGES
MIDSOLE
MIDST
MIEN
MIENS
MIGHT
MIGRATE
MIGRATED
MIGRATES
MILD
MILDER
MILDEST
MILE
MILEAGE
MILEAGES
MILEPOST
MILER
MILERS
MILES
MILESTONE
MINARET
MINARETS
MIND
MINDER
MINDERS
MINDS
MINDSET
MINE
MINED
MINER
MINERAL
MINERALS
MINERS
MINES
MINGLE
MINGLED
MINGLES
MINOR
MINORED
MINORS
MINSTREL
MINT
MINTED
MINTER
MINTS
MIRAGE
MIRAGES
MIRE
MIRED
MIRES
MIRTH
MISDEAL
MISDEALT
MISER
MISHANDLE
MISHAP
MISHEAR
MISHEARD
MISLEAD
MISLED
MISO
MISREAD
MIST
MISTED
MISTER
MISTLETOE
MISTRAL
MISTREAT
MISTREATED
MITE
MITER
MITERED
MITERS
MITES
MITRE
MITRED
MITRES
MITT
MITTEN
MITTENS
MITTS
MOAN
MOANED
MOANER
MOANERS
MOANS
MOAT
MOATED
MOATS
MOD
MODAL
MODE
MODEL
MODELER
MODELERS
MODELING
MODELS
MODERATE
MODERATES
MODERATING
MODERN
MODERNISE
MODERNIST
MODERNS
MODES
MODEST
MODISH
MODS
MOHAIR
MOIST
MOISTEN
MOISTENED
MOISTER
MOLAR
MOLARS
MOLD
MOLDIER
MOLDIEST
MOLDING
MOLDS
MOLE
MOLES
MOLT
MOLTED
MOLTEN
MOLTING
MOLTS
MONETISE
MONETISED
MONGER
MONGERS
MONGREL
MONGRELS
MONIED
MONIES
MONSTER
MONTAGE
MONTAGES
MONTH
MONTHS
MOP
MOPE
MOPED
MOPEDS
MOPES
MOPIER
MOPIEST
MOPING
MOPS
MORAINE
MORAINES
MORAL
MORALE
MORALES
MORALISE
MORALISED
MORALIST
MORALS
MORDANT
MORDANTS
MORE
MOREL
MORELS
MORES
MORN
MORNS
MORPH
MORPHED
MORPHINE
MORPHING
MORPHS
MORSEL
MORTAL
MORTALS
MORTISE
MORTISED
MOSH
MOSHED
MOSHING
MOST
MOTE
MOTEL
MOTELS
MOTES
MOTET
MOTETS
MOTH
MOTHER
MOTHERED
MOTHERING
MOTHERLAND
MOTHERLANDS
MOTHERS
MOTHS
MOTILE
MOTTLE
MOTTLED
MOTTLES
MOTTLING
NADIR
NADIRS
NAG
NAGS
NAH
NAIAD
NAIADS
NAIL
NAILED
NAILS
NAME
NAMED
NAMEPLATE
NAMEPLATES
NAMES
NAP
NAPALM
NAPE
NAPES
NAPS
NASAL
NASTIER
NATAL
NATTER
NATTERED
NATTERS
NATTIER
NEAP
NEAPS
NEAR
NEARED
NEAREST
NEARS
NEAT
NEATER
NEATEST
NEE
NEED
NEEDIER
NEEDIEST
NEEDLE
NEEDLES
NEEDS
NEGATE
NEGATED
NEGATES
NEGOTIATE
NEGOTIATED
NEGOTIATES
NEIGH
NEIGHED
NEIGHS
NEITHER
NEMATODE
NEMATODES
NEPOTISM
NERD
NERDIEST
NERDS
NEST
NESTED
NESTLE
NESTLED
NET
NETHER
NETS
NETTED
NETTLE
NETTLED
NETTLES
NIGH
NIGHT
NIGHTMARE
NIGHTMARES
NIGHTS
NIGHTSPOT
NIL
NIP
NIPS
NIT
NITER
NITRATE
NITRATED
NITRATES
NITRE
NITS
NOD
NODAL
NODE
NODES
NODS
NOES
NOG
NOIR
NOISE
NOISED
NOMAD
NOMADS
NOPE
NOR
NORI
NORM
NORMAL
NORMALISE
NORMALISED
NORMS
NORTH
NORTHEAST
NOSE
NOSED
NOSH
NOSHED
NOSIER
NOSTALGIA
NOSTRIL
NOT
NOTARIES
NOTARISE
NOTARISED
NOTATE
NOTATED
NOTATES
NOTE
NOTED
NOTELET
NOTELETS
NOTEPAD
NOTEPADS
NOTES
NTH
OAR
OARED
OARS
OARSMAN
OARSMEN
OAT
OATEN
OATH
OATHS
OATMEAL
OATS
ODE
ODES
OGLE
OGLED
OGLER
OGLERS
OGLES
OGRE
OGRES
OHM
OHMS
OHS
OIL
OILED
OILER
OILERS
OILMAN
OILMEN
OILS
OLD
OLDEN
OLDER
OLDEST
OLDIE
OLDIES
OLDISH
OLDSTER
OLEANDER
OLEANDERS
OMEGA
OMEGAS
OMELET
OMELETS
OMELETTE
OMELETTES
OMEN
OMENS
OMIT
OMITS
OMITTED
ONE
ONES
ONETIME
ONSET
ONSIDE
ONSTAGE
OPAL
OPALINE
OPALS
OPEN
OPENED
OPENER
OPENERS
OPENS
OPERA
OPERAND
OPERANDS
OPERAS
OPERATE
OPERATED
OPERATES
OPERATING
OPERETTA
OPERETTAS
OPIATE
OPIATES
OPINE
OPINED
OPINES
OPS
OPT
OPTED
OPTIMAL
OPTING
OPTS
ORAL
ORALS
ORANGE
ORANGEADE
ORANGEADES
ORANGES
ORATE
ORATED
ORATES
ORATING
ORDAIN
ORDAINS
ORDEAL
ORDEALS
ORDINAL
ORDINALS
ORDINATE
ORDINATES
ORE
ORES
ORGAN
ORGANISE
ORGANISED
ORGANISM
ORGANIST
ORGANS
ORIEL
ORIELS
ORIENT
ORIENTATE
ORIENTATED
ORIENTATES
ORIENTED
ORIENTS
ORNATE
ORPHAN
ORPHANAGE
ORPHANAGES
ORPHANED
ORPHANS
OSIER
OSTLER
OTHER
OTHERS
OTTER
OTTERS
PAD
PADRE
PADRES
PADS
PAEAN
PAEANS
PAGAN
PAGANS
PAGE
PAGEANT
PAGEANTS
PAGED
PAGER
PAGERS
PAGES
PAGINATE
PAGINATED
PAGINATES
PAGODA
PAGODAS
PAID
PAIL
PAILS
PAIN
PAINED
PAINS
PAINT
PAINTED
PAINTER
PAINTERS
PAINTS
PAIR
PAIRED
PAIRS
PAL
PALADIN
PALADINS
PALATE
PALATES
PALE
PALED
PALER
PALES
PALEST
PALETTE
PALETTES
PALINDROME
PALINDROMES
PALING
PALISADE
PALM
PALMED
PALMETTO
PALMETTOS
PALMIER
PALMIEST
PALMING
PALMS
PALS
PALTRIEST
PAN
PANDA
PANDAS
PANDER
PANDERS
PANE
PANED
PANEL
PANELED
PANELIST
PANELS
PANES
PANG
PANGRAM
PANGRAMS
PANGS
PANS
PANT
PANTED
PANTHEISM
PANTHEIST
PANTHER
PANTHERS
PANTIES
PANTRIES
PANTS
PAR
PARADE
PARADES
PARADIGM
PARADIGMS
PARADING
PARADISE
PARAGON
PARAGONS
PARANOID
PARASITE
PARASOL
PARDON
PARDONS
PARE
PARED
PARENT
PARENTAGE
PARENTAL
PARENTED
PARENTS
PARES
PARIAH
PARIAHS
PARIETAL
PARING
PARINGS
PARISH
PARODIES
PAROLE
PAROLED
PAROLES
PAROLING
PARS
PARSE
PARSED
PARSING
PARSON
PARSONAGE
PART
PARTED
PARTIAL
PARTIALS
PARTIED
PARTIES
PARTING
PARTINGS
PARTISAN
PARTS
PAS
PASHA
PAST
PASTA
PASTE
PASTED
PASTEL
PASTIER
PASTIME
PASTING
PASTOR
PASTORAL
PASTRAMI
PAT
PATE
PATENT
PATENTED
PATENTS
PATERNAL
PATES
PATH
PATHOGEN
PATHOGENS
PATHOS
PATHS
PATIENT
PATIENTS
PATINA
PATINAS
PATIO
PATIOS
PATOIS
PATRIOT
PATRIOTS
PATROL
PATROLMAN
PATROLMEN
PATROLS
PATRON
PATRONAGE
PATRONISE
PATRONISED
PATRONS
PATS
PATTED
PATTER
PATTERED
PATTERING
PATTERN
PATTERNED
PATTERNS
PATTERS
PATTIES
PATTING
PEA
PEAL
PEALED
PEALING
PEALS
PEAR
PEARL
PEARLIEST
PEARLS
PEARS
PEAS
PEASANT
PEAT
PEATIER
PEATIEST
PEATLAND
PEATLANDS
PEATS
PEDAL
PEDALING
PEDALS
PEDANT
PEDANTS
PEDESTAL
PEDESTRIAN
PEDIGREE
PEDIGREES
PEDIMENT
PEDIMENTS
PEDOMETER
PEDOMETERS
PEE
PEED
PEEING
PEEL
PEELED
PEELER
PEELERS
PEELING
PEELINGS
PEELS
PEER
PEERAGE
PEERAGES
PEERED
PEERING
PEERS
PEES
PEG
PEGS
PELMET
PELMETS
PELT
PELTED
PELTING
PELTS
PEN
PENAL
PENALISE
PENALISED
PENALTIES
PENETRATE
PENETRATED
PENETRATES
PENLIGHT
PENLIGHTS
PENS
PENT
PENTAGRAM
PENTAGRAMS
PENTAMETER
PENTAMETERS
PEON
PEONIES
PEONS
PER
PERIDOT
PERIGEE
PERIGEES
PERIL
PERILS
PERINATAL
PERIOD
PERIODS
PERISH
PERISHED
PERM
PERMEATE
PERMEATED
PERMEATES
PERMEATING
PERMED
PERMING
PERMIT
PERMITS
PERMITTED
PERMS
PERSON
PERSONA
PERSONAGE
PERSONAL
PERT
PERTAIN
PERTAINED
PERTAINS
PERTEST
PESETA
PESO
PEST
PESTER
PESTERED
PESTERING
PESTLE
PESTO
PET
PETAL
PETALED
PETALS
PETARD
PETARDS
PETER
PETERED
PETERING
PETERS
PETITE
PETITES
PETREL
PETRELS
PETROL
PETS
PETTED
PETTIER
PETTING
PHAGE
PHAGES
PHALANGE
PHALANGES
PHANTOM
PHANTOMS
PHASE
PHASED
PHASER
PHASING
PHEASANT
PHENOL
PHENOLS
PHI
PHIAL
PHIALS
PHILANDER
PHILANDERS
PHILTER
PHILTERS
PHIS
PHLOEM
PHONE
PHONED
PHONEME
PHONEMES
PHONES
PHONIER
PHONIES
PHONIEST
PHRASAL
PHRASE
PHRASED
PHRASING
PIANO
PIANOS
PIE
PIED
PIER
PIERS
PIES
PIG
PIGEON
PIGEONS
PIGLET
PIGLETS
PIGMENT
PIGMENTED
PIGMENTS
PIGS
PILASTER
PILE
PILED
PILES
PILOT
PILOTED
PILOTS
PIMENTO
PIMENTOS
PIN
PINATA
PINATAS
PINE
PINED
PINES
PING
PINGED
PINGS
PINHEAD
PINHEADS
PINHOLE
PINHOLES
PINS
PINT
PINTO
PINTOS
PINTS
PIONEER
PIONEERED
PIONEERS
PIRANHA
PIRANHAS
PIRATE
PIRATED
PIRATES
PISTE
PISTOL
PISTON
PIT
PITA
PITAS
PITH
PITON
PITONS
PITS
PITTED
PLAID
PLAIDS
PLAIN
PLAINER
PLAINEST
PLAINS
PLAINT
PLAINTS
PLAIT
PLAITED
PLAITS
PLAN
PLANAR
PLANE
PLANED
PLANER
PLANERS
PLANES
PLANET
PLANETOID
PLANETOIDS
PLANETS
PLANS
PLANT
PLANTED
PLANTER
PLANTERS
PLANTS
PLASMA
PLASTER
PLASTERED
PLASTERING
PLATE
PLATED
PLATES
PLATING
PLATTER
PLATTERS
PLEA
PLEAD
PLEADER
PLEADERS
PLEADING
PLEADS
PLEAS
PLEASANT
PLEASE
PLEASED
PLEASER
PLEASING
PLEAT
PLEATED
PLEATING
PLEATS
PLED
PLEDGE
PLEDGER
PLEDGES
PLETHORA
PLIANT
PLIED
PLIERS
PLIES
PLIGHT
PLIGHTED
PLIGHTS
PLINTH
PLINTHS
PLOD
PLODS
PLOT
PLOTS
PLOTTED
PLOTTER
PLOTTERS
PLOTTING
POD
PODIA
PODS
POEM
POEMS
POET
POETS
POI
POINT
POINTED
POINTER
POINTERS
POINTS
POISE
POISED
POLAR
POLARISE
POLARISED
POLARS
POLE
POLED
POLENTA
POLES
POLESTAR
POLING
POLISH
POLISHED
POLISHER
POLITE
POLITER
POLITEST
POLTERGEIST
POMADE
POMADES
POMEGRANATE
POND
PONDER
PONDERS
PONDS
PONG
PONGED
PONGS
PONIED
PONIES
PORE
PORED
PORES
PORING
PORT
PORTAGE
PORTAGED
PORTAGES
PORTAL
PORTALS
PORTED
PORTEND
PORTENDS
PORTENT
PORTENTS
PORTING
PORTLIEST
PORTS
PORTSIDE
POSE
POSED
POSER
POSH
POSHER
POSING
POSIT
POSITED
POST
POSTAGE
POSTAL
POSTDATE
POSTDATING
POSTED
POSTER
POSTING
POSTMAN
POSTMEN
POT
POTASH
POTENT
POTENTIAL
POTENTIALS
POTS
POTTED
POTTER
POTTERED
POTTERIES
POTTERING
POTTERS
POTTIER
POTTIES
POTTING
PRAGMATIST
PRAISE
PRAISED
PRALINE
PRALINES
PRAM
PRAMS
PRATE
PRATED
PRATES
PRATING
PRATTLE
PRATTLED
PRATTLES
PRATTLING
PREDATE
PREDATES
PREDATING
PREDESTINE
PREDOMINATE
PREEN
PREENED
PREENS
PREHEAT
PREHEATED
PREHEATING
PREHEATS
PRELATE
PRELATES
PRELIM
PRELIMS
PRELOAD
PRELOADING
PRELOADS
PREMADE
PREMEDITATE
PREMISE
PREMISED
PRESAGE
PRESAGED
PRESENT
PRESENTED
PRESET
PRESETTING
PRESIDE
PRESIDENT
PRESTIGE
PRESTO
PRETEEN
PRETEENS
PRETEND
PRETENDS
PRETENSE
PRETEST
PRETTIED
PRETTIES
PRIDE
PRIDES
PRIED
PRIES
PRIEST
PRIG
PRIGS
PRIM
PRIMAL
PRIMATE
PRIMATES
PRIME
PRIMED
PRIMES
PRINT
PRINTED
PRINTS
PRION
PRIONS
PRISE
PRISED
PRISM
PRISON
PRISONED
PRO
PROD
PRODS
PROM
PROMENADE
PROMENADES
PROMISE
PROMISED
PROMS
PRONE
PRONG
PRONGED
PRONGS
PROS
PROSE
PROSTATE
PROTEAN
PROTEGE
PROTEGES
PROTEIN
PROTEINS
PROTEST
PROTESTED
PROTESTING
PSALM
PSALTER
PSI
PTARMIGAN
PTARMIGANS
RAD
RADIAL
RADIALS
RADIAN
RADIANS
RADIANT
RADIATE
RADIATES
RADIO
RADIOMAN
RADIOS
RADISH
RADON
RAG
RAGA
RAGAS
RAGE
RAGED
RAGES
RAGMAN
RAGS
RAGTIME
RAID
RAIDS
RAIL
RAILED
RAILHEAD
RAILHEADS
RAILS
RAIMENT
RAIN
RAINED
RAINS
RAISE
RAISED
RAITA
RAM
RAMEN
RAMP
RAMPAGE
RAMPAGED
RAMPAGES
RAMPANT
RAMPED
RAMPING
RAMPS
RAMS
RAN
RAND
RANDOM
RANDOMISE
RANG
RANGE
RANGED
RANGES
RANSOM
RANSOMED
RANT
RANTED
RANTS
RAP
RAPID
RAPIDS
RAPINE
RAPS
RAPT
RASH
RASP
RASPED
RASPING
RAT
RATE
RATED
RATES
RATING
RATINGS
RATIO
RATION
RATIONAL
RATIONALE
RATIONALES
RATIONED
RATIONS
RATIOS
RATS
RATTAN
RATTANS
RATTED
RATTING
RATTLE
RATTLED
RATTLES
RATTLING
READ
READIES
READIEST
READING
READINGS
READS
REAGENT
REAGENTS
REAL
REALIGN
REALIGNED
REALIGNS
REALISE
REALISED
REALISM
REALIST
REALM
REALMS
REAM
REAMED
REAMING
REAMS
REANIMATE
REANIMATED
REANIMATES
REAP
REAPED
REAPING
REAPS
REASON
REASONED
RED
REDEEM
REDEEMING
REDEEMS
REDESIGN
REDIAL
REDIALS
REDLINE
REDLINES
REDO
REDOES
REDOING
REDOLENT
REDONE
REDOS
REDS
REED
REEDIEST
REEDS
REEL
REELED
REELING
REELS
REGAIN
REGAINED
REGAINS
REGAL
REGALE
REGALED
REGALES
REGALIA
REGATTA
REGATTAS
REGENT
REGENTS
REGIME
REGIMEN
REGIMENS
REGIMENT
REGIMENTAL
REGIMENTED
REGIMENTS
REGIMES
REGION
REGIONAL
REGIONALS
REGIONS
REHANG
REHANGS
REHEAT
REHEATED
REHEATING
REHEATS
REIGN
REIGNED
REIGNS
REIMPOSE
REIMPOSED
REIN
REINED
REINS
REINSTATE
REINSTATED
RELAID
RELAPSE
RELAPSED
RELAPSING
RELATE
RELATED
RELATES
RELATING
RELATION
RELATIONS
RELEASE
RELEASED
RELEASING
RELEGATE
RELEGATED
RELEGATES
RELENT
RELENTED
RELENTS
RELIANT
RELIED
RELIES
RELIGHT
RELIGHTS
RELINE
RELINED
RELINES
RELISH
RELISHED
RELIST
RELISTED
RELIT
RELOAD
RELOADING
RELOADS
REMADE
REMAIN
REMAINED
REMAINS
REMAND
REMANDS
REMAP
REMAPS
REMEDIAL
REMEDIES
REMIND
REMINDS
REMIT
REMITS
REMITTED
REMODEL
REMODELING
REMODELS
REMOLD
REMOLDING
REMOLDS
REMOTE
REMOTES
REMOTEST
RENAL
RENAME
RENAMED
RENAMES
REND
RENDS
RENEGADE
RENEGADES
RENEGE
RENEGED
RENEGES
RENT
RENTAL
RENTALS
RENTED
RENTS
REOPEN
REOPENED
REOPENS
REP
REPAID
REPAINT
REPAINTED
REPAINTS
REPAST
REPEAL
REPEALED
REPEALING
REPEALS
REPEAT
REPEATED
REPEATING
REPEATS
REPEL
REPELS
REPENT
REPENTED
REPENTS
REPLANT
REPLANTED
REPLANTS
REPLENISH
REPLENISHED
REPLETE
REPLIED
REPLIES
REPOSE
REPOSED
REPOSING
REPOST
REPOSTED
REPOSTING
REPOT
REPOTS
REPOTTED
REPOTTING
REPS
REPTILE
REPTILES
RESALE
RESAMPLE
RESAMPLED
RESAMPLING
RESAT
RESEAL
RESEALED
RESEALING
RESEAT
RESEATED
RESEATING
RESEED
RESEND
RESENT
RESENTED
RESET
RESETTING
RESETTLE
RESETTLED
RESETTLING
RESHAPE
RESHAPED
RESHAPING
RESHOT
RESIDE
RESIDENT
RESIGN
RESIGNED
RESIN
RESIT
RESOLD
RESOLE
RESOLED
RESOLING
RESONATE
RESONATED
RESPITE
RESPOND
REST
RESTATE
RESTATED
RESTATING
RESTED
RESTING
RETAIL
RETAILED
RETAILS
RETAIN
RETAINED
RETAINS
RETALIATE
RETALIATED
RETALIATES
RETEST
RETESTED
RETESTING
RETIE
RETIED
RETIES
RETILE
RETILED
RETILES
RETINA
RETINAL
RETINAS
RETITLE
RETITLED
RETITLES
RETOLD
RHEA
RHEAS
RHEOSTAT
RHINO
RHINOS
RHO
RHOS
RIAL
RIALS
RID
RIDE
RIDES
RIDGE
RIDGEPOLE
RIDGEPOLES
RIDGES
RIDS
RIG
RIGHT
RIGHTED
RIGHTS
RIGS
RILE
RILED
RILES
RIM
RIME
RIMED
RIMES
RIMS
RIND
RINDS
RING
RINGED
RINGLET
RINGLETS
RINGS
RINSE
RINSED
RIOT
RIOTED
RIOTS
RIP
RIPE
RIPEN
RIPENED
RIPENS
RIPEST
RIPOSTE
RIPOSTED
RIPS
RISE
RISEN
RITE
RITES
ROAD
ROADIE
ROADIES
ROADMAP
ROADMAPS
ROADS
ROAM
ROAMED
ROAMING
ROAMS
ROAN
ROANS
ROAST
ROASTED
ROASTING
ROD
RODE
RODENT
RODENTS
RODS
ROE
ROES
ROIL
ROILED
ROILS
ROLE
ROLES
ROMAINE
ROMP
ROMPED
ROMPING
ROMPS
ROPE
ROPED
ROPES
ROPIEST
ROPING
ROSE
ROSETTE
ROSIN
ROSINED
ROT
ROTA
ROTAS
ROTATE
ROTATED
ROTATES
ROTATING
ROTE
ROTI
ROTIS
ROTS
ROTTED
ROTTEN
ROTTING
SAD
SAG
SAGA
SAGE
SAGO
SAID
SAIL
SAILED
SAILOR
SAINT
SAINTED
SALAD
SALAMI
SALARIED
SALE
SALIENT
SALINE
SALMON
SALON
SALT
SALTED
SALTIER
SALTING
SALTIRE
SALTPETER
SALTPETRE
SAME
SAMPLE
SAMPLED
SAMPLER
SAMPLING
SAND
SANDAL
SANDER
SANDIER
SANDLOT
SANDPIT
SANE
SANER
SANG
SAP
SAPIENT
SAPLING
SARDINE
SARI
SARONG
SAT
SATE
SATED
SATEEN
SATIATE
SATIATED
SATIN
SATING
SATIRE
SATRAP
SEA
SEAL
SEALANT
SEALED
SEALER
SEALING
SEAM
SEAMAN
SEAMED
SEAMEN
SEAMIER
SEAMING
SEAPLANE
SEAPORT
SEAR
SEARED
SEARING
SEAT
SEATED
SEATER
SEATING
SEDAN
SEDATE
SEDATING
SEDATION
SEDGE
SEDIMENT
SEE
SEED
SEEDER
SEEDIER
SEEDING
SEEDLING
SEEING
SEEM
SEEMED
SEEMING
SEEMLIER
SEEN
SEEP
SEEPED
SEEPING
SEER
SEETHE
SEETHED
SEETHING
SEGMENT
SEGMENTED
SELDOM
SEMAPHORE
SEMI
SEMINAL
SEMINAR
SEMITONE
SENATE
SENATOR
SEND
SENDER
SENILE
SENIOR
SENORITA
SENT
SEPAL
SEPARATE
SEPARATED
SEPARATING
SEPARATION
SEPIA
SEPTET
SERAPE
SERAPH
SERAPHIM
SERENADE
SERENE
SERGE
SERGEANT
SERIAL
SERMON
SERPENT
SET
SETTER
SETTING
SETTLE
SETTLED
SETTLER
SETTLING
SHAD
SHADE
SHADIER
SHADING
SHALE
SHALOM
SHALT
SHAM
SHAMAN
SHAME
SHAMED
SHAMING
SHAPE
SHAPED
SHAPELIER
SHAPER
SHAPING
SHARD
SHARE
SHARED
SHARING
SHARP
SHARPEN
SHARPENED
SHATTER
SHATTERED
SHATTERING
SHE
SHEAR
SHEARED
SHEARING
SHEARLING
SHED
SHEEN
SHEEP
SHEEPDOG
SHEER
SHEERED
SHEERING
SHEET
SHEETED
SHEETING
SHELTER
SHELTERED
SHELTERING
SHELTIE
SHERPA
SHIED
SHIELD
SHIM
SHIN
SHINE
SHINED
SHINER
SHINGLE
SHINGLED
SHIP
SHIPLOAD
SHIPMATE
SHIPMENT
SHIRE
SHIRT
SHOAL
SHOALED
SHOALING
SHOD
SHOE
SHOEING
SHONE
SHOP
SHORE
SHORED
SHORELINE
SHORING
SHORN
SHORT
SHORTAGE
SHORTED
SHORTEN
SHORTENED
SHORTING
SHOT
SHRED
SHRIMP
SHRINE
SHRINED
SIDE
SIDEARM
SIDELONG
SIDEREAL
SIDLE
SIEGE
SIGH
SIGHED
SIGHT
SIGHTED
SIGMA
SIGN
SIGNAL
SIGNALED
SIGNED
SIGNER
SIGNET
SILAGE
SILENT
SILO
SILT
SILTED
SIMPER
SIMPERED
SIMPLE
SIMPLER
SIMPLETON
SIN
SINE
SING
SINGE
SINGED
SINGER
SINGLE
SINGLED
SINGLET
SIP
SIR
SIRE
SIRED
SIREN
SIT
SITAR
SITE
SITED
SITTER
SLAG
SLAIN
SLAM
SLANDER
SLANG
SLANT
SLANTED
SLAP
SLAT
SLATE
SLATED
SLATHER
SLATHERED
SLATHERING
SLATING
SLATTED
SLED
SLEDGE
SLEEP
SLEEPER
SLEEPIER
SLEEPING
SLEET
SLEETED
SLEETING
SLEIGH
SLEIGHED
SLEIGHT
SLENDER
SLEPT
SLID
SLIDE
SLIDER
SLIGHT
SLIGHTED
SLIGHTER
SLIM
SLIME
SLIMED
SLING
SLINGER
SLIP
SLIT
SLITHER
SLITHERED
SLOE
SLOG
SLOGAN
SLOP
SLOPE
SLOPED
SLOPING
SLOT
SLOTH
SLOTTED
SLOTTING
SMART
SMARTED
SMARTEN
SMARTENED
SMARTING
SMEAR
SMEARED
SMEARING
SMELT
SMELTED
SMELTER
SMELTING
SMIDGE
SMIDGEN
SMILE
SMILED
SMITE
SMITH
SMITTEN
SMOG
SMOLDER
SMOLDERING
SMOTE
SMOTHER
SMOTHERED
SMOTHERING
SNAG
SNAIL
SNAP
SNARE
SNARED
SNARL
SNARLED
SNEER
SNEERED
SNIDE
SNIDER
SNIP
SNIPE
SNIPED
SNIPER
SNIT
SNOG
SNORE
SNORED
SNORT
SNORTED
SNOT
SNOTTIER
SOAP
SOAPED
SOAPIER
SOAPING
SOAR
SOARED
SOARING
SOD
SODA
SOIL
SOILED
SOL
SOLAR
SOLD
SOLDER
SOLDERING
SOLDIER
SOLE
SOLED
SOLEMN
SOLID
SOLING
SOME
SOMETHING
SON
SONAR
SONATA
SONG
SOP
SORE
SORT
SORTED
SORTIE
SORTIED
SORTING
SOT
SPA
SPADE
SPADING
SPAGHETTI
SPAM
SPAN
SPANGLE
SPANGLED
SPANIEL
SPAR
SPARE
SPARED
SPARING
SPARTAN
SPAT
SPATE
SPATIAL
SPATTER
SPATTERED
SPATTERING
SPEAR
SPEARED
SPEARHEAD
SPEARING
SPEARMINT
SPED
SPEED
SPEEDER
SPEEDIER
SPEEDING
SPELT
SPEND
SPENDER
SPENT
SPHERE
SPIDER
SPIED
SPIEL
SPIGOT
SPILT
SPIN
SPINAL
SPINDLE
SPINE
SPINET
SPIRAL
SPIRALED
SPIRE
SPIT
SPITE
SPITED
SPITTED
SPITTLE
SPLAT
SPLATTED
SPLATTER
SPLATTERED
SPLATTERING
SPLATTING
SPLEEN
SPLENDOR
SPLINE
SPLINT
SPLINTED
SPLINTER
SPLINTERED
SPLIT
SPLITTER
SPOIL
SPOILAGE
SPOILED
SPOILER
SPOILT
SPONGE
SPONGED
SPONGIER
SPORE
SPORT
SPORTED
SPORTING
SPOT
SPOTLIGHT
SPOTLIGHTED
SPOTLIT
SPOTTED
SPOTTER
SPOTTIER
SPOTTING
SPRAIN
SPRAINED
SPRANG
SPRAT
SPREAD
SPREADING
SPREE
SPRIG
SPRING
SPRINT
SPRINTED
SPRITE
STAG
STAGE
STAGED
STAGEHAND
STAGNATE
STAGNATED
STAID
STAIN
STAINED
STAIR
STALAGMITE
STALE
STALEMATE
STALEMATED
STALEMATING
STALER
STAMEN
STAMINA
STAMP
STAMPED
STAMPEDE
STAMPEDING
STAMPING
STAND
STAPLE
STAPLED
STAPLER
STAPLING
STAR
STARDOM
STARE
STARED
STARING
STARLET
STARLIGHT
STARLING
STARLIT
START
STARTED
STARTING
STARTLE
STARTLED
STARTLING
STAT
STATE
STATED
STATELIER
STATING
STATION
STATIONED
STATIONER
STEAD
STEADIER
STEAL
STEALER
STEALING
STEALTH
STEAM
STEAMED
STEAMER
STEAMIER
STEAMING
STEED
STEEL
STEELED
STEELIER
STEELING
STEEP
STEEPED
STEEPEN
STEEPER
STEEPING
STEEPLE
STEEPLED
STEER
STEERAGE
STEERED
STEERING
STEIN
STEM
STENT
STEP
STEPMOTHER
STEREO
STERILE
STERLING
STERN
STEROID
STIGMA
STIGMATA
STILE
STILT
STILTED
STING
STINGER
STINT
STINTED
STIPEND
STIR
STOAT
STODGIER
STOLE
STOLEN
STOLID
STOMA
STOMP
STOMPED
STOMPING
STONE
STONED
STONIER
STOP
STOPLIGHT
STORAGE
STORE
STORED
STORIED
STORING
STORM
STORMED
STORMING
STRAIGHT
STRAIGHTEN
STRAIN
STRAINED
STRAIT
STRAND
STRANGE
STRANGLE
STRANGLED
STRAP
STRATA
STRATAGEM
STREAM
STREAMED
STREAMING
STREAMLINE
STREAMLINED
STREET
STRENGTH
STREP
STRIATE
STRIATED
STRIDE
STRIDENT
STRING
STRINGED
STRIP
STRIPE
STRIPED
STRODE
STRONG
STROP
TAD
TADPOLE
TADPOLES
TADS
TAG
TAGLINE
TAGLINES
TAGS
TAIGA
TAIL
TAILED
TAILGATE
TAILGATED
TAILGATER
TAILGATERS
TAILGATES
TAILOR
TAILORED
TAILORS
TAILS
TAINT
TAINTED
TAINTS
TALE
TALENT
TALENTED
TALENTS
TALES
TALISMAN
TALON
TALONED
TALONS
TAM
TAMALE
TAMALES
TAMARIN
TAMARIND
TAMARINDS
TAMARINS
TAME
TAMED
TAMER
TAMERS
TAMES
TAMEST
TAMING
TAMP
TAMPED
TAMPER
TAMPERED
TAMPERING
TAMPERS
TAMPING
TAMPON
TAMPONS
TAMPS
TAMS
TAN
TANAGER
TANAGERS
TANDEM
TANDEMS
TANG
TANGELO
TANGELOS
TANGIER
TANGIEST
TANGLE
TANGLED
TANGLES
TANGO
TANGOED
TANGOES
TANGOS
TANGS
TANS
TAP
TAPAS
TAPE
TAPED
TAPER
TAPERED
TAPERING
TAPERS
TAPES
TAPING
TAPIR
TAPIRS
TAPS
TAR
TARDIES
TARDIEST
TARE
TARES
TARGET
TARGETED
TARGETS
TARN
TARNISH
TARNISHED
TARNS
TARO
TAROS
TAROT
TAROTS
TARP
TARPON
TARPONS
TARPS
TARS
TARSAL
TART
TARTAN
TARTANS
TARTED
TARTING
TARTS
TASTE
TASTED
TASTER
TASTIER
TASTING
TAT
TATAMI
TATER
TATERS
TATS
TEA
TEAL
TEALS
TEAM
TEAMED
TEAMING
TEAMS
TEAMSTER
TEAPOT
TEAPOTS
TEAR
TEARIEST
TEARING
TEARS
TEAS
TEASE
TEASED
TEASER
TEASHOP
TEASING
TEAT
TEATIME
TEATIMES
TEATS
TEE
TEED
TEEING
TEEM
TEEMED
TEEMING
TEEMS
TEEN
TEENAGE
TEENAGED
TEENAGER
TEENAGERS
TEENIER
TEENIEST
TEENS
TEES
TEETER
TEETERING
TEETERS
TEETH
TEETHE
TEETHED
TEETHER
TEETHERS
TEETHES
TEETHING
TELEGRAM
TELEGRAMS
TELEGRAPH
TELEGRAPHED
TELEGRAPHS
TELEPATH
TELEPATHS
TELEPHONE
TELEPHONED
TELEPHONES
TELEPORT
TELEPORTED
TELEPORTING
TELEPORTS
TEMP
TEMPED
TEMPEH
TEMPER
TEMPERATE
TEMPERED
TEMPERING
TEMPERS
TEMPEST
TEMPING
TEMPLATE
TEMPLATES
TEMPLE
TEMPLES
TEMPO
TEMPORAL
TEMPOS
TEMPS
TEMPT
TEMPTED
TEMPTER
TEMPTERS
TEMPTING
TEMPTS
TEN
TEND
TENDER
TENDEREST
TENDERISE
TENDERS
TENDRIL
TENDRILS
TENDS
TENET
TENETS
TENOR
TENORS
TENS
TENSE
TENSED
TENSER
TENSILE
TENSOR
TENT
TENTED
TENTH
TENTHS
TENTS
TEPEE
TEPEES
TEPID
TERM
TERMED
TERMINAL
TERMINALS
TERMINATE
TERMINATED
TERMINATES
TERMING
TERMITE
TERMITES
TERMS
TERN
TERNS
TERSE
TEST
TESTED
TESTER
TESTIER
TESTING
TETHER
TETHERED
TETHERING
TETHERS
TETRAPOD
TETRAPODS
THAN
THANE
THANES
THAT
THE
THEATER
THEATERS
THEATRE
THEATRES
THEE
THEIR
THEIRS
THEISM
THEIST
THEM
THEME
THEMED
THEMES
THEMING
THEN
THEOREM
THEOREMS
THEORIES
THEORISE
THEORISED
THEORIST
THERAPIES
THERAPIST
THERE
THEREIN
THEREMIN
THEREMINS
THEREON
THERETO
THERM
THERMAL
THERMALS
THERMOS
THERMS
THESE
THESPIAN
THETA
THETAS
THIN
THINE
THING
THINGS
THINS
THIRD
THIRDS
THIRST
THIRSTED
THIRTEEN
THIRTEENS
THIS
THISTLE
THONG
THONGS
THORN
THORNED
THORNIEST
THORNS
THOSE
THREAD
THREADING
THREADS
THREAT
THREATEN
THREATENED
THREATENS
THREATS
THREE
THREES
THREESOME
THROAT
THROATED
THROATS
THROE
THROES
THRONE
THRONES
THRONG
THRONGED
THRONGS
TIARA
TIARAS
TIDAL
TIDE
TIDES
TIE
TIED
TIER
TIERED
TIERS
TIES
TIGER
TIGERS
TIGHT
TIGHTEN
TIGHTENED
TIGHTENS
TIGHTER
TIGHTROPE
TIGHTROPES
TIGHTS
TILDE
TILDES
TILE
TILED
TILER
TILERS
TILES
TILT
TILTED
TILTS
TIME
TIMED
TIMER
TIMERS
TIMES
TIMESHARE
TIN
TINDER
TINE
TINES
TING
TINGE
TINGED
TINGES
TINGLE
TINGLED
TINGLES
TINGS
TINPLATE
TINPOT
TINS
TINSEL
TINSELED
TINT
TINTED
TINTS
TIP
TIPS
TIPSTER
TIPTOE
TIPTOED
TIPTOES
TIRADE
TIRADES
TIRE
TIRED
TIRES
TIRESOME
TIS
TISANE
TITAN
TITANS
TITER
TITERS
TITHE
TITHED
TITHES
TITLE
TITLED
TITLES
TITRE
TITRES
TOAD
TOADIES
TOADS
TOAST
TOASTED
TOASTER
TOASTIE
TOASTIER
TOASTING
TOE
TOED
TOEING
TOENAIL
TOENAILS
TOES
TOG
TOGA
TOGAS
TOGETHER
TOGS
TOIL
TOILED
TOILER
TOILERS
TOILET
TOILETS
TOILS
TOLD
TOLERANT
TOLERATE
TOLERATED
TOLERATES
TOLERATING
TOM
TOME
TOMES
TOMS
TON
TONAL
TONE
TONED
TONER
TONERS
TONES
TONG
TONGS
TONIGHT
TONS
TONSIL
TOP
TOPMAST
TOPS
TOPSAIL
TOPSIDE
TOR
TORE
TORMENT
TORMENTED
TORMENTS
TORN
TORPID
TORS
TORT
TORTE
TORTES
TORTS
TOSH
TOT
TOTAL
TOTALED
TOTALING
TOTALS
TOTE
TOTED
TOTEM
TOTEMS
TOTES
TOTING
TOTS
TRADE
TRADES
TRADESMAN
TRADESMEN
TRADING
TRAGEDIAN
TRAGEDIANS
TRAGEDIES
TRAIL
TRAILED
TRAILHEAD
TRAILHEADS
TRAILS
TRAIN
TRAINED
TRAINEE
TRAINEES
TRAINLOAD
TRAINLOADS
TRAINS
TRAIPSE
TRAIPSED
TRAIT
TRAITS
TRAM
TRAMLINE
TRAMLINES
TRAMP
TRAMPED
TRAMPING
TRAMPLE
TRAMPLED
TRAMPLES
TRAMPLING
TRAMPOLINE
TRAMPOLINES
TRAMPS
TRAMS
TRANSEPT
TRANSIT
TRANSITED
TRANSLATE
TRANSLATED
TRANSMIT
TRANSOM
TRAP
TRAPS
TRASH
TRASHED
TRASHING
TREAD
TREADING
TREADLE
TREADLES
TREADS
TREASON
TREAT
TREATED
TREATIES
TREATING
TREATISE
TREATS
TREE
TREED
TREEING
TREELINE
TREELINES
TREES
TREETOP
TREETOPS
TREND
TRENDIEST
TRENDS
TRESTLE
TRIAD
TRIADS
TRIAGE
TRIAGED
TRIAGES
TRIAL
TRIALED
TRIALS
TRIANGLE
TRIANGLES
TRIATHLON
TRIATHLONS
TRIDENT
TRIDENTS
TRIED
TRIES
TRIM
TRIMS
TRIO
TRIODE
TRIODES
TRIOS
TRIP
TRIPE
TRIPLE
TRIPLED
TRIPLES
TRIPLET
TRIPLETS
TRIPOD
TRIPODS
TRIPS
TRITE
TROD
TROPE
TROPES
TROPHIES
TROT
TROTH
TROTS
TSAR
TSARINA
