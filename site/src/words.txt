ADAGE
ADAGES
ADAPT
ADAPTS
ADEPT
ADEPTS
ADIOS
ADMIN
ADMINS
ADMIRE
ADMIRES
ADMIT
ADMITS
ADO
ADOPT
ADOPTS
ADORE
ADORES
ADORN
ADORNS
ADROIT
ADS
AEON
AEONS
AERIAL
AERIE
AERIES
AGAIN
AGAPE
AGATE
AGATES
AGE
AGED
AGENDA
AGENDAS
AGENT
AGENTS
AGES
AGHAST
AGILE
AGO
AGREE
AGREED
AGREES
AHA
AHEAD
AHEM
AHOLD
AID
AIDE
AIDES
AIDS
AIL
AILED
AILS
AIM
AIMED
AIMS
AIR
AIRED
AIRMAN
AIRS
AISLE
ALARM
ALARMED
ALARMING
ALARMS
ALAS
ALDER
ALDERS
ALE
ALERT
ALERTED
ALERTING
ALERTS
ALES
ALIEN
ALIENS
ALIGHT
ALIGN
ALIGNED
ALIGNS
ALMOND
ALMONDS
ALMOST
ALMS
ALOE
ALOES
ALOHA
ALONE
ALONG
ALP
ALPHA
ALPHAS
ALPS
ALSO
ALTAR
ALTARS
ALTER
ALTERED
ALTERING
ALTERS
ALTO
ALTOS
AMEN
AMEND
AMENDS
AMENS
AMID
AMIDST
AMIGO
AMIGOS
AMINO
AMONG
AMP
AMPED
AMPLE
AMPS
AND
ANEMIA
ANGEL
ANGELS
ANGER
ANGERED
ANGERS
ANGLE
ANGLED
ANGLER
ANGLERS
ANGLES
ANGST
ANIMAL
ANIMALS
ANIME
ANIMES
ANISE
ANODE
ANODES
ANOTHER
ANT
ANTE
ANTELOPE
ANTELOPES
ANTES
ANTHEM
ANTHEMS
ANTI
ANTLER
ANTLERS
ANTS
AORTA
AORTAS
APART
APE
APED
APES
APHID
APHIDS
APING
APRON
APRONS
APSE
APT
ARDENT
ARE
AREA
AREAS
ARENA
ARENAS
ARGON
ARIA
ARIAS
ARID
ARIGHT
ARISE
ARISEN
ARM
ARMED
ARMING
ARMPIT
ARMPITS
ARMS
AROMA
AROMAS
AROSE
ARSENAL
ARSON
ART
ARTIST
ARTS
ASH
ASHAMED
ASHEN
ASHORE
ASHRAM
ASIDE
ASLEEP
ASPEN
ASPHALT
ASTER
ASTERN
ASTIR
ASTRAL
ASTRIDE
ATE
ATHLETE
ATHLETES
ATLAS
ATOM
ATOMS
ATONE
ATONED
ATONES
ATOP
ATTAIN
ATTEND
ATTENDS
ATTIRE
DAEMON
DAEMONS
DALE
DALES
DAM
DAME
DAMES
DAMN
DAMNS
DAMP
DAMPEN
DAMPENS
DAMPER
DAMS
DAMSEL
DANG
DANGER
DANGERS
DANGLE
DANGLES
DARE
DARES
DARING
DARN
DARNS
DART
DARTS
DASH
DATE
DATES
DATING
DEAL
DEALER
DEALERS
DEALS
DEALT
DEAN
DEANS
DEAR
DEAREST
DEARS
DEARTH
DEATH
DEATHS
DEEM
DEEMING
DEEMS
DEEP
DEEPEN
DEEPENS
DEEPER
DEEPEST
DEER
DEGREE
DEGREES
DELETE
DELETES
DELETING
DELI
DELIGHT
DELIGHTS
DELIS
DELTA
DELTAS
DEMO
DEMON
DEMONS
DEMOS
DEN
DENIAL
DENIM
DENOTE
DENOTES
DENS
DENSE
DENSER
DENT
DENTS
DEPART
DEPARTING
DEPARTS
DEPLETE
DEPLETES
DEPLETING
DEPLORE
DEPLORES
DEPLORING
DEPORT
DEPORTING
DEPORTS
DEPOSIT
DEPOT
DEPOTS
DEPTH
DEPTHS
DESERT
DESERTING
DESIGN
DESIRE
DESPAIR
DESPITE
DESPOT
DETAIL
DETAILS
DETAIN
DETAINS
DETER
DETERS
DETEST
DETESTING
DIAL
DIALS
DIAPER
DIAPERS
DIE
DIES
DIESEL
DIET
DIETS
DIG
DIGEST
DIGS
DILATE
DILATES
DIM
DIME
DIMES
DIMPLE
DIMPLES
DIMS
DIN
DINE
DINER
DINERS
DINES
DING
DINGO
DINGS
DINS
DINT
DIP
DIPS
DIRE
DIREST
DIRGE
DIRGES
DIRT
DISH
DISMAL
DOE
DOER
DOERS
DOES
DOG
DOGMA
DOGMAS
DOGS
DOING
DOLE
DOLES
DOLING
DOLPHIN
DOLPHINS
DOLT
DOLTS
DOMAIN
DOMAINS
DOME
DOMES
DOMING
DON
DONATE
DONATES
DONE
DONS
DOPE
DOPER
DOPERS
DOPES
DOPING
DORM
DORMANT
DORMS
DORSAL
DOSE
DOSING
DOST
DOT
DOTE
DOTES
DOTH
DOTING
DOTS
DRAG
DRAGON
DRAGONS
DRAGS
DRAIN
DRAINS
DRAM
DRAMA
DRAMAS
DRAMS
DRAPE
DRAPES
DRAPING
DRAT
DREAM
DREAMING
DREAMS
DREAMT
DREGS
DRIES
DRIP
DRIPS
DRONE
DRONES
DROP
DROPS
EAGER
EAGLE
EAGLES
EAGLET
EAGLETS
EAR
EARL
EARLS
EARN
EARNED
EARNEST
EARNS
EARS
EARTH
EARTHEN
EARTHS
EASE
EASED
EASEL
EASIER
EASING
EAST
EASTERN
EAT
EATEN
EATER
EATERS
EATING
EATS
EDGE
EDGES
EDIT
EDITOR
EDITORS
EDITS
EEL
EELS
EERIE
EGO
EGOS
EGRET
EGRETS
EIDER
EIDERS
EIGHT
EIGHTS
EITHER
ELAN
ELAND
ELANDS
ELAPSE
ELAPSED
ELAPSING
ELATE
ELATED
ELATES
ELATING
ELDER
ELDERS
ELDEST
ELEMENT
ELEMENTS
ELEPHANT
ELEPHANTS
ELITE
ELITES
ELM
ELMS
ELOPE
ELOPED
ELOPES
ELOPING
ELSE
EMAIL
EMAILS
EMERALD
EMERALDS
EMERGE
EMERGED
EMERGES
EMIR
EMIRS
EMIT
EMITS
EMOTE
EMOTED
EMOTES
EMOTING
EMPIRE
EMPIRES
EMPTIED
EMPTIES
ENAMEL
ENAMELS
END
ENDORSE
ENDS
ENEMA
ENEMAS
ENIGMA
ENIGMAS
ENLARGE
ENLARGED
ENLARGES
ENLIST
ENLISTED
ENRAGE
ENRAGED
ENRAGES
ENTAIL
ENTER
ENTERED
ENTERS
ENTIRE
ENTREE
ENTREES
EON
EONS
ERA
ERAS
ERASE
ERASED
ERASING
ERE
ERGO
ERMINE
ERMINES
ERODE
ERODES
ERODING
ESTATE
ESTEEM
ESTEEMING
ESTER
ESTIMATE
ESTIMATED
ETA
ETERNAL
ETHER
ETHERS
ETHOS
GAD
GAIN
GAINED
GAINS
GAIT
GAITS
GAL
GALA
GALAS
GALE
GALES
GALS
GAME
GAMED
GAMER
GAMERS
GAMES
GANDER
GANDERS
GAP
GAPE
GAPED
GAPES
GAPS
GARDEN
GARDENS
GARMENT
GARMENTS
GARNET
GARNETS
GAS
GASH
GASHED
GASP
GASPED
GATE
GATED
GATES
GATHER
GATHERED
GATHERS
GATOR
GATORS
GEAR
GEARED
GEARS
GEE
GEESE
GEL
GELATIN
GELATO
GELATOS
GELD
GELDS
GELS
GEM
GEMS
GENE
GENERAL
GENES
GENIE
GENIES
GENOME
GENOMES
GENRE
GENRES
GENT
GENTLE
GENTLER
GENTS
GERM
GERMS
GET
GETS
GHOST
GIANT
GIANTS
GILD
GILDS
GILT
GIN
GINS
GIRD
GIRDS
GIRL
GIRLS
GIRT
GIRTH
GIRTHS
GIST
GLAD
GLADE
GLADES
GLAM
GLAND
GLANDS
GLARE
GLARED
GLARES
GLEAM
GLEAMED
GLEAMS
GLEAN
GLEANED
GLEANS
GLEE
GLEES
GLEN
GLENS
GLIDE
GLIDER
GLIDERS
GLIDES
GLINT
GLINTED
GLINTS
GLOAT
GLOATED
GLOATS
GNAT
GNATS
GNOME
GNOMES
GOAD
GOADS
GOAL
GOALIE
GOALIES
GOALS
GOAT
GOATEE
GOATEES
GOATS
GOD
GODS
GOES
GOLD
GOLDS
GOLEM
GOLEMS
GONE
GONER
GONERS
GOPHER
GOPHERS
GORE
GORED
GORES
GOSH
GOT
GOTH
GOTTEN
GRADE
GRADES
GRAIL
GRAILS
GRAIN
GRAINS
GRAM
GRAMS
GRAN
GRAND
GRANDS
GRANITE
GRANITES
GRANS
GRANT
GRANTED
GRANTS
GRAPE
GRAPES
GRAPH
GRAPHED
GRAPHS
GRASP
GRASPED
GRATE
GRATED
GRATES
GREASE
GREASED
GREAT
GREATS
GREEN
GREENS
GREET
GREETED
GREETS
GRID
GRIDS
GRIM
GRIME
GRIN
GRINS
GRIP
GRIPE
GRIPED
GRIPES
GRIPS
GRIST
GRIT
GRITS
GROAN
GROANED
GROANS
GROPE
GROPED
GROPES
HAD
HAG
HAGS
HAIL
HAILED
HAILS
HAIR
HAIRS
HALE
HALED
HALO
HALOS
HALT
HALTED
HALTER
HALTERS
HALTING
HALTS
HAM
HAMLET
HAMLETS
HAMPER
HAMPERED
HAMPERING
HAMPERS
HAMS
HAMSTER
HAND
HANDLE
HANDLES
HANDS
HANG
HANGAR
HANGARS
HANGER
HANGERS
HANGS
HARD
HARDEN
HARDENS
HARE
HAREM
HAREMS
HARES
HARM
HARMED
HARMING
HARMS
HARP
HARPED
HARPING
HARPIST
HARPS
HART
HARTS
HAS
HASTE
HASTEN
HASTENED
HAT
HATE
HATED
HATER
HATERS
HATES
HATING
HATRED
HATS
HEAD
HEADER
HEADERS
HEADING
HEADS
HEAL
HEALED
HEALER
HEALERS
HEALING
HEALS
HEAP
HEAPED
HEAPING
HEAPS
HEAR
HEARD
HEARS
HEARSE
HEART
HEARTEN
HEARTS
HEAT
HEATED
HEATER
HEATERS
HEATING
HEATS
HEDGE
HEDGES
HEED
HEEDING
HEEDS
HEEL
HEELED
HEELING
HEELS
HEIR
HEIRS
HEIST
HELD
HELM
HELMET
HELMETS
HELMS
HELP
HELPED
HELPER
HELPERS
HELPING
HELPS
HEM
HEMLINE
HEMLINES
HEMP
HEMS
HEN
HENS
HER
HERALD
HERALDING
HERALDS
HERD
HERDING
HERDS
HERE
HERMIT
HERMITS
HERO
HEROES
HERON
HERONS
HERS
HID
HIDE
HIDES
HIED
HILT
HILTS
HIM
HIND
HINDER
HINDERS
HINDS
HINGE
HINGED
HINGES
HINT
HINTED
HINTS
HIP
HIPS
HIPSTER
HIRE
HIRED
HIRES
HIS
HIT
HITS
HOAR
HOARD
HOARDING
HOARDS
HOARSE
HOE
HOED
HOES
HOG
HOGS
HOIST
HOISTED
HOLD
HOLDER
HOLDERS
HOLDS
HOLE
HOLED
HOLES
HOLING
HOLSTER
HOMAGE
HOMAGES
HOME
HOMED
HOMER
HOMERS
HOMES
HOMING
HONE
HONED
HONES
HONEST
HOP
HOPE
HOPED
HOPES
HOPING
HOPS
HORDE
HORDES
HORN
HORNED
HORNET
HORNETS
HORNS
HORSE
HOSE
HOSED
HOSING
HOSPITAL
HOST
HOSTA
HOSTAGE
HOSTEL
HOSTILE
HOT
HOTEL
HOTELS
HOTTER
IDEA
IDEAL
IDEALS
IDEAS
IDLE
IDLER
IDLERS
IDLES
IDOL
IDOLS
IGNORE
IGNORED
IGNORES
IMAGE
IMAGED
IMAGES
IMP
IMPALA
IMPALAS
IMPALE
IMPALED
IMPALES
IMPART
IMPARTED
IMPARTS
IMPEDE
IMPEDES
IMPEL
IMPELS
IMPLORE
IMPLORED
IMPLORES
IMPORT
IMPORTED
IMPORTS
IMPS
INEPT
INERT
INGEST
INGOT
INGOTS
INHALE
INHALED
INHALES
INLET
INLETS
INMATE
INMATES
INMOST
INSERT
INSERTED
INSOLE
INSTEAD
INSTEP
INTER
INTERS
INTRO
INTROS
ION
IONS
IOTA
IOTAS
IRATE
IRE
IRON
IRONS
ISLAND
ISLE
ISLET
ISOLATE
ISOLATED
ITEM
ITEMS
ITS
LAD
LADEN
LADS
LAG
LAGER
LAGERS
LAGS
LAID
LAIN
LAIR
LAIRS
LAMA
LAMAS
LAME
LAMENT
LAMENTED
LAMENTS
LAMER
LAMEST
LAMP
LAMPS
LAND
LANDS
LANE
LANES
LAP
LAPS
LAPSE
LAPSED
LAPSING
LARD
LARDS
LARGE
LARGEST
LARIAT
LARIATS
LASER
LASH
LAST
LASTED
LASTING
LATE
LATENT
LATER
LATEST
LATH
LATHE
LATHER
LATHERED
LATHERING
LATHERS
LATHES
LATHS
LATTE
LATTER
LATTES
LEA
LEAD
LEADEN
LEADER
LEADERS
LEADS
LEAN
LEANED
LEANER
LEANEST
LEANS
LEANT
LEAP
LEAPED
LEAPING
LEAPS
LEAPT
LEARN
LEARNED
LEARNS
LEAS
LEASE
LEASED
LEASH
LEASHED
LEASHING
LEASING
LEAST
LED
LEDGE
LEDGER
LEDGERS
LEDGES
LEE
LEER
LEERED
LEERING
LEERS
LEES
LEG
LEGEND
LEGENDS
LEGION
LEGIONS
LEGIT
LEGS
LEMON
LEMONS
LEND
LENDS
LENGTH
LENGTHS
LENT
LEOPARD
LEOPARDS
LEST
LET
LETS
LETTER
LETTERS
LIAR
LIARS
LID
LIDS
LIE
LIED
LIEN
LIENS
LIES
LIGHT
LIGHTED
LIGHTEN
LIGHTER
LIGHTERS
LIGHTS
LIME
LIMED
LIMES
LIMP
LIMPED
LIMPS
LINE
LINEAR
LINED
LINER
LINERS
LINES
LINGER
LINGERED
LINGERS
LINGO
LINT
LION
LIONS
LIP
LIPS
LISP
LISPED
LIST
LISTED
LISTEN
LISTENED
LIT
LITE
LITER
LITERS
LITHE
LITRE
LITRES
LITTER
LITTERS
LOAD
LOADER
LOADERS
LOADING
LOADS
LOAM
LOAMS
LOAN
LOANED
LOANER
LOANS
LOATH
LOATHE
LOATHED
LOATHES
LOATHING
LODE
LODES
LODGE
LODGES
LOG
LOGS
LOIN
LOINS
LOITER
LOITERED
LOITERS
LONE
LONER
LONERS
LONG
LONGED
LONGER
LONGEST
LONGS
LOP
LOPE
LOPED
LOPES
LOPING
LOPS
LORD
LORDING
LORDS
LORE
LOSE
LOSER
LOST
LOT
LOTH
LOTS
MAD
MADE
MAG
MAGE
MAGES
MAGI
MAGNET
MAGNETS
MAGPIE
MAGPIES
MAGS
MAID
MAIDEN
MAIDENS
MAIDS
MAIL
MAILED
MAILER
MAILERS
MAILS
MAIN
MAINS
MALE
MALES
MALT
MALTS
MAN
MANAGE
MANAGED
MANAGER
MANAGERS
MANAGES
MANATEE
MANATEES
MANE
MANES
MANGA
MANGAS
MANGE
MANGER
MANGERS
MANGLE
MANGLED
MANGLES
MANGO
MANGOS
MANOR
MANORS
MANSE
MANTEL
MANTELS
MANTLE
MANTLES
MANTRA
MANTRAS
MAP
MAPLE
MAPLES
MAPS
MAR
MARE
MARES
MARGIN
MARGINS
MARINE
MARINES
MARLIN
MARLINS
MARS
MARSH
MART
MARTEN
MARTENS
MARTIN
MARTINS
MARTS
MASH
MASHED
MASHING
MAST
MASTER
MASTERED
MASTERING
MAT
MATE
MATED
MATERIAL
MATERIALS
MATES
MATH
MATHS
MATING
MATS
MATTE
MATTED
MATTER
MATTERED
MATTERING
MATTERS
MEAD
MEADS
MEAGER
MEAGRE
MEAL
MEALS
MEAN
MEANDER
MEANDERS
MEANER
MEANEST
MEANS
MEANT
MEAT
MEATS
MEDAL
MEDALS
MEDIA
MEDIAL
MEDIAN
MEDIANS
MEDIATE
MEDIATES
MEET
MEETING
MEETINGS
MEETS
MEGA
MEH
MELD
MELDING
MELDS
MELEE
MELEES
MELON
MELONS
MELT
MELTED
MELTING
MELTS
MEN
MEND
MENDS
MENIAL
MENTAL
MENTOR
MENTORED
MENTORS
MERE
MEREST
MERGE
MERGED
MERGES
MERIT
MERITED
MERITS
MESA
MESH
MESHED
MET
METAL
METALS
METE
METED
METEOR
METEORS
METER
METERED
METERING
METERS
METES
METHOD
METHODS
METING
METRE
METRES
METRO
METROS
MID
MIDGE
MIDGES
MIDST
MIEN
MIGHT
MIGRATE
MIGRATED
MIGRATES
MILD
MILDER
MILDEST
MILE
MILER
MILERS
MILES
MIND
MINDS
MINE
MINED
MINER
MINERAL
MINERALS
MINERS
MINES
MINGLE
MINGLED
MINGLES
MINOR
MINORS
MINT
MINTED
MINTS
MIRAGE
MIRAGES
MIRE
MIRED
MIRES
MIRTH
MISER
MISO
MIST
MISTED
MISTER
MITE
MITER
MITERS
MITES
MITRE
MITRES
MITT
MITTEN
MITTENS
MITTS
MOAN
MOANED
MOANS
MOAT
MOATS
MOD
MODAL
MODE
MODEL
MODELING
MODELS
MODERN
MODES
MODEST
MODS
MOIST
MOISTEN
MOISTENED
MOLAR
MOLARS
MOLD
MOLDING
MOLDS
MOLE
MOLES
MOLT
MOLTED
MOLTEN
MOLTING
MOLTS
MONSTER
MONTH
MONTHS
MOP
MOPE
MOPED
MOPEDS
MOPES
MOPING
MOPS
MORAINE
MORAINES
MORAL
MORALE
MORALES
MORALS
MORE
MOREL
MORELS
MORES
MORN
MORNS
MORPH
MORPHED
MORPHING
MORPHS
MORSEL
MORTAL
MORTALS
MOSH
MOST
MOTE
MOTEL
MOTELS
MOTES
MOTH
MOTHER
MOTHERED
MOTHERING
MOTHERS
MOTHS
NADIR
NAG
NAGS
NAH
NAIAD
NAIL
NAILED
NAILS
NAME
NAMED
NAMES
NAP
NAPE
NAPES
NAPS
NASAL
NATAL
NEAR
NEARED
NEAREST
NEARS
NEAT
NEATER
NEATEST
NEE
NEED
NEEDLE
NEEDLES
NEEDS
NEGATE
NEGATED
NEGATES
NEIGH
NEIGHED
NEIGHS
NEITHER
NERD
NERDS
NEST
NESTED
NESTLE
NESTLED
NET
NETHER
NETS
NETTLE
NETTLED
NETTLES
NIGH
NIGHT
NIGHTS
NIL
NIP
NIPS
NIT
NITS
NOD
NODE
NODES
NODS
NOIR
NOISE
NOMAD
NOMADS
NOPE
NOR
NORM
NORMAL
NORMS
NORTH
NOSE
NOSED
NOSH
NOSTRIL
NOT
NOTE
NOTED
NOTES
NTH
OAR
OARS
OAT
OATH
OATHS
OATMEAL
OATS
ODE
ODES
OGLE
OGLED
OGLES
OGRE
OGRES
OHM
OHMS
OIL
OILED
OILS
OLD
OLDEN
OLDER
OLDEST
OLDIE
OLDIES
OMEGA
OMEGAS
OMELET
OMELETS
OMEN
OMENS
OMIT
OMITS
ONE
ONES
ONSET
OPAL
OPALS
OPEN
OPENED
OPENER
OPENERS
OPENS
OPERA
OPERAS
OPERATE
OPERATED
OPERATES
OPERATING
OPIATE
OPIATES
OPINE
OPINED
OPINES
OPS
OPT
OPTED
OPTING
OPTS
ORAL
ORALS
ORANGE
ORANGES
ORATE
ORATED
ORATES
ORATING
ORE
ORES
ORGAN
ORGANS
ORIENT
ORIENTED
ORIENTS
ORNATE
ORPHAN
ORPHANS
OTHER
OTHERS
OTTER
OTTERS
PAD
PADS
PAGAN
PAGANS
PAGE
PAGED
PAGER
PAGERS
PAGES
PAGODA
PAGODAS
PAID
PAIL
PAILS
PAIN
PAINED
PAINS
PAINT
PAINTED
PAINTER
PAINTERS
PAINTS
PAIR
PAIRED
PAIRS
PAL
PALATE
PALATES
PALE
PALED
PALER
PALES
PALEST
PALETTE
PALETTES
PALING
PALM
PALMED
PALMING
PALMS
PALS
PAN
PANDA
PANDAS
PANE
PANEL
PANELS
PANES
PANG
PANGS
PANS
PANT
PANTED
PANTHER
PANTHERS
PANTS
PAR
PARADE
PARADES
PARADING
PARASOL
PARDON
PARDONS
PARE
PARED
PARENT
PARENTED
PARENTS
PARES
PAROLE
PAROLED
PAROLES
PAROLING
PARS
PARSE
PARSED
PARSING
PART
PARTED
PARTING
PARTS
PAS
PAST
PASTA
PASTE
PASTED
PASTEL
PASTIME
PASTING
PASTOR
PAT
PATE
PATENT
PATENTED
PATENTS
PATES
PATH
PATHS
PATIENT
PATIENTS
PATIO
PATIOS
PATRIOT
PATRIOTS
PATROL
PATROLS
PATRON
PATRONS
PATS
PATTED
PATTER
PATTERED
PATTERING
PATTERN
PATTERNED
PATTERNS
PATTERS
PEA
PEAL
PEALED
PEALING
PEALS
PEAR
PEARL
PEARLS
PEARS
PEAS
PEASANT
PEAT
PEATS
PEDAL
PEDALING
PEDALS
PEE
PEED
PEEL
PEELED
PEELING
PEELS
PEER
PEERED
PEERING
PEERS
PEES
PEG
PEGS
PELT
PELTED
PELTING
PELTS
PEN
PENAL
PENS
PENT
PEON
PEONS
PER
PERIL
PERILS
PERIOD
PERIODS
PERISH
PERISHED
PERM
PERMED
PERMING
PERMIT
PERMITS
PERMS
PERSON
PERT
PESO
PEST
PESTER
PESTERED
PESTERING
PESTO
PET
PETAL
PETALS
PETER
PETITE
PETREL
PETRELS
PETROL
PETS
PETTED
PHASE
PHASED
PHASING
PHI
PHIAL
PHIALS
PHIS
PHONE
PHONED
PHONES
PHRASE
PHRASED
PHRASING
PIE
PIED
PIER
PIERS
PIES
PIG
PIGEON
PIGEONS
PIGLET
PIGLETS
PIGMENT
PIGMENTS
PIGS
PILE
PILED
PILES
PILOT
PILOTED
PILOTS
PIN
PINE
PINED
PINES
PING
PINGED
PINGS
PINHOLE
PINHOLES
PINS
PINT
PINTO
PINTOS
PINTS
PIRATE
PIRATED
PIRATES
PISTOL
PISTON
PIT
PITA
PITAS
PITH
PITON
PITONS
PITS
PITTED
PLAID
PLAIDS
PLAIN
PLAINS
PLAIT
PLAITED
PLAITS
PLAN
PLANE
PLANED
PLANES
PLANET
PLANETS
PLANS
PLANT
PLANTED
PLANTER
PLANTERS
PLANTS
PLASMA
PLASTER
PLASTERED
PLASTERING
PLATE
PLATED
PLATES
PLATING
PLATTER
PLATTERS
PLEA
PLEAD
PLEADER
PLEADERS
PLEADING
PLEADS
PLEAS
PLEASE
PLEASED
PLEASING
PLEAT
PLEATED
PLEATING
PLEATS
PLED
PLEDGE
PLEDGES
PLIANT
PLIED
PLIERS
PLIES
PLIGHT
PLIGHTS
PLOD
PLODS
PLOT
PLOTS
POD
PODS
POEM
POEMS
POET
POETS
POINT
POINTED
POINTER
POINTERS
POINTS
POISE
POISED
POLAR
POLARS
POLE
POLED
POLES
POLING
POLISH
POLISHED
POLITE
POND
PONDER
PONDERS
PONDS
PORE
PORED
PORES
PORING
PORT
PORTAL
PORTALS
PORTED
PORTING
PORTS
POSE
POSED
POSER
POSH
POSING
POSIT
POSITED
POST
POSTAGE
POSTED
POSTER
POSTING
POT
POTENT
POTS
POTTED
POTTER
POTTERS
PRAISE
PRAISED
PRAM
PRAMS
PRATE
PRATED
PRATES
PRATING
PREEN
PREENED
PREENS
PREHEAT
PREHEATED
PREHEATING
PREHEATS
PRELATE
PRELATES
PRELIM
PRELIMS
PREMISE
PRESENT
PRESET
PRESIDE
PRETEND
PRETENDS
PRIDE
PRIDES
PRIED
PRIES
PRIEST
PRIG
PRIGS
PRIM
PRIMAL
PRIME
PRIMED
PRIMES
PRINT
PRINTED
PRINTS
PRISM
PRISON
PRO
PROD
PRODS
PROM
PROMISE
PROMISED
PROMS
PRONE
PRONG
PRONGS
PROS
PROSE
PROTEIN
PROTEINS
PROTEST
PROTESTED
PROTESTING
PSALM
PSI
RAD
RADIO
RADIOS
RAG
RAGE
RAGED
RAGES
RAGS
RAID
RAIDS
RAIL
RAILED
RAILS
RAIN
RAINED
RAINS
RAISE
RAISED
RAM
RAMEN
RAMP
RAMPED
RAMPING
RAMPS
RAMS
RAN
RANG
RANGE
RANGED
RANGES
RANSOM
RANSOMED
RANT
RANTED
RANTS
RAP
RAPID
RAPIDS
RAPS
RAPT
RASH
RASP
RASPED
RASPING
RAT
RATE
RATED
RATES
RATING
RATINGS
RATIO
RATION
RATIONED
RATIONS
RATIOS
RATS
RATTED
RATTLE
RATTLED
RATTLES
RATTLING
READ
READING
READINGS
READS
REAL
REALM
REALMS
REAM
REAMED
REAMING
REAMS
REAP
REAPED
REAPING
REAPS
REASON
REASONED
RED
REDEEM
REDEEMING
REDEEMS
REDO
REDOES
REDONE
REDS
REEL
REELED
REELING
REELS
REGAL
REGALE
REGALED
REGALES
REGIME
REGIMES
REGION
REGIONS
REHANG
REHEAT
REHEATED
REHEATING
REHEATS
REIGN
REIGNED
REIGNS
REIN
REINED
REINS
RELATE
RELATED
RELATES
RELATING
RELATION
RELATIONS
RELEASE
RELEASED
RELEASING
RELENT
RELENTED
RELENTS
RELISH
RELISHED
RELIT
RELOAD
RELOADING
RELOADS
REMADE
REMAIN
REMAINED
REMAINS
REMIND
REMINDS
REMIT
REMITS
RENAL
RENAME
RENAMED
RENAMES
REND
RENDS
RENT
RENTAL
RENTALS
RENTED
RENTS
REOPEN
REOPENED
REOPENS
REP
REPAID
REPEAL
REPEALED
REPEALING
REPEALS
REPEAT
REPEATED
REPEATING
REPEATS
REPEL
REPELS
REPENT
REPENTED
REPENTS
REPOSE
REPOSED
REPOSING
REPS
REPTILE
REPTILES
RESALE
RESEAL
RESEALED
RESEALING
RESENT
RESENTED
RESET
RESIDE
RESIGN
RESIGNED
RESPOND
REST
RESTED
RESTING
RETAIL
RETAILED
RETAILS
RETAIN
RETAINED
RETAINS
RETEST
RETINA
RETINAS
RHEA
RHEAS
RHINO
RHINOS
RHO
RHOS
RID
RIDE
RIDES
RIDGE
RIDGES
RIDS
RIG
RIGHT
RIGHTS
RIGS
RILE
RILED
RILES
RIM
RIME
RIMS
RIND
RINDS
RING
RINGED
RINGS
RINSE
RINSED
RIOT
RIOTED
RIOTS
RIP
RIPE
RIPEN
RIPENED
RIPENS
RIPEST
RIPS
RISE
RISEN
RITE
RITES
ROAD
ROADS
ROAM
ROAMED
ROAMING
ROAMS
ROAN
ROANS
ROAST
ROASTED
ROASTING
ROD
RODE
RODENT
RODENTS
RODS
ROE
ROES
ROIL
ROILED
ROILS
ROLE
ROLES
ROMP
ROMPED
ROMPING
ROMPS
ROPE
ROPED
ROPES
ROPING
ROSE
ROSIN
ROT
ROTA
ROTAS
ROTATE
ROTATED
ROTATES
ROTATING
ROTE
ROTS
ROTTED
ROTTEN
SAD
SAG
SAGA
SAGE
SAID
SAIL
SAILED
SAILOR
SAINT
SALAD
SALE
SALINE
SALMON
SALON
SALT
SALTED
SALTING
SAMPLE
SAMPLED
SAMPLER
SAMPLING
SAND
SANDAL
SANE
SANER
SANG
SAP
SARDINE
SARI
SAT
SATE
SATED
SATIN
SATING
SATIRE
SEA
SEAL
SEALANT
SEALED
SEALER
SEALING
SEAM
SEAMAN
SEAMED
SEAMEN
SEAMING
SEAPORT
SEAR
SEARED
SEARING
SEAT
SEATED
SEATING
SEDAN
SEDATE
SEDATING
SEDGE
SEE
SEED
SEEDING
SEEDLING
SEEM
SEEMED
SEEMING
SEEN
SEEP
SEEPED
SEEPING
SEER
SEETHE
SEETHED
SEETHING
SEGMENT
SEMI
SENATE
SENATOR
SEND
SENDER
SENILE
SENIOR
SENT
SEPAL
SEPIA
SERENE
SERIAL
SERMON
SERPENT
SET
SETTLE
SETTLED
SETTLER
SETTLING
SHADE
SHADING
SHALE
SHALOM
SHALT
SHAM
SHAMAN
SHAME
SHAMED
SHAMING
SHAPE
SHAPED
SHAPING
SHARD
SHARE
SHARED
SHARING
SHARP
SHARPEN
SHARPENED
SHE
SHEAR
SHEARED
SHEARING
SHED
SHEEN
SHEEP
SHEER
SHEET
SHELTER
SHELTERED
SHELTERING
SHERPA
SHIED
SHIM
SHIN
SHINE
SHINED
SHINGLE
SHIP
SHIPMENT
SHIRE
SHIRT
SHOAL
SHOD
SHOE
SHONE
SHOP
SHORE
SHORED
SHORING
SHORN
SHORT
SHORTED
SHORTEN
SHORTENED
SHORTING
SHOT
SHRED
SHRIMP
SHRINE
SIDE
SIDLE
SIEGE
SIGH
SIGHED
SIGHT
SIGHTED
SIGN
SIGNAL
SIGNALED
SIGNED
SIGNET
SILENT
SILO
SILT
SIMPLE
SIMPLER
SIN
SINE
SING
SINGE
SINGED
SINGER
SINGLE
SIP
SIR
SIRE
SIRED
SIREN
SIT
SITAR
SITE
SITED
SITTER
SLAG
SLAIN
SLAM
SLANDER
SLANG
SLANT
SLANTED
SLAP
SLAT
SLATE
SLATED
SLATING
SLED
SLEDGE
SLEEP
SLEEPER
SLEET
SLEETED
SLEETING
SLEIGH
SLENDER
SLEPT
SLID
SLIDE
SLIDER
SLIGHT
SLIGHTED
SLIM
SLIME
SLIMED
SLING
SLIP
SLIT
SLITHER
SLITHERED
SLOE
SLOG
SLOGAN
SLOP
SLOPE
SLOPED
SLOPING
SLOT
SLOTH
SMART
SMEAR
SMEARED
SMEARING
SMELT
SMELTED
SMELTING
SMILE
SMILED
SMITE
SMITH
SMITTEN
SMOG
SMOTE
SMOTHER
SMOTHERED
SMOTHERING
SNAG
SNAIL
SNAP
SNARE
SNARED
SNARL
SNARLED
SNEER
SNEERED
SNIDE
SNIP
SNIPE
SNIPED
SNIPER
SNORE
SNORED
SNORT
SNORTED
SNOT
SOAP
SOAPED
SOAPING
SOAR
SOARED
SOARING
SOD
SODA
SOIL
SOILED
SOLAR
SOLD
SOLDER
SOLDERING
SOLDIER
SOLE
SOLED
SOLEMN
SOLID
SOLING
SOME
SON
SONAR
SONATA
SONG
SOP
SORE
SORT
SORTED
SORTING
SPA
SPADE
SPAM
SPAN
SPANIEL
SPAR
SPARE
SPARED
SPARING
SPAT
SPATE
SPEAR
SPEARED
SPEARING
SPED
SPEED
SPELT
SPEND
SPENT
SPIDER
SPIED
SPIEL
SPIGOT
SPILT
SPIN
SPINAL
SPINE
SPINET
SPIRAL
SPIRALED
SPIRE
SPIT
SPITE
SPITED
SPLAT
SPLEEN
SPLINT
SPLINTER
SPOIL
SPOILED
SPOILER
SPOILT
SPONGE
SPONGED
SPORE
SPORT
SPORTED
SPORTING
SPOT
SPRAIN
SPRAINED
SPRANG
SPRAT
SPREAD
SPREE
SPRIG
SPRING
SPRINT
SPRINTED
SPRITE
STAG
STAGE
STAGED
STAID
STAIN
STAINED
STAIR
STALE
STALER
STAMP
STAMPED
STAMPEDE
STAMPING
STAND
STAPLE
STAPLED
STAPLER
STAPLING
STAR
STARDOM
STARE
STARED
STARING
START
STARTED
STARTING
STARTLE
STARTLED
STARTLING
STAT
STATE
STATED
STATING
STEAD
STEAL
STEAM
STEAMED
STEAMER
STEAMING
STEED
STEEL
STEELED
STEELING
STEEP
STEEPED
STEEPER
STEEPING
STEEPLE
STEER
STEERED
STEERING
STEM
STEP
STEREO
STERN
STIGMA
STILT
STING
STINGER
STINT
STINTED
STIPEND
STIR
STOAT
STOLE
STOLEN
STOLID
STOMP
STOMPED
STONE
STONED
STOP
STORAGE
STORE
STORED
STORING
STORM
STORMED
STORMING
STRAIGHT
STRAIN
STRAINED
STRAIT
STRAND
STRANGE
STRAP
STREAM
STREAMED
STREAMING
STREET
STRENGTH
STREP
STRIDE
STRIP
STRIPE
STRIPED
STRODE
STRONG
TAD
TADPOLE
TADPOLES
TADS
TAG
TAGS
TAIL
TAILED
TAILOR
TAILORS
TAILS
TAINT
TAINTED
TAINTS
TALE
TALENT
TALENTS
TALES
TALON
TALONS
TAMALE
TAMALES
TAME
TAMED
TAMER
TAMERS
TAMES
TAMEST
TAMING
TAMP
TAMPED
TAMPER
TAMPERED
TAMPERING
TAMPERS
TAMPING
TAMPS
TAN
TANDEM
TANDEMS
TANG
TANGLE
TANGLED
TANGLES
TANGO
TANGOED
TANGOS
TANGS
TANS
TAP
TAPAS
TAPE
TAPED
TAPER
TAPERED
TAPERING
TAPERS
TAPES
TAPING
TAPIR
TAPIRS
TAPS
TAR
TARGET
TARGETS
TARN
TARNS
TARO
TAROT
TAROTS
TARP
TARPS
TARS
TART
TARTAN
TARTANS
TARTS
TASTE
TASTED
TASTER
TASTING
TAT
TATER
TATERS
TEA
TEAL
TEALS
TEAM
TEAMED
TEAMING
TEAMS
TEAPOT
TEAPOTS
TEAR
TEARS
TEAS
TEASE
TEASED
TEASER
TEASING
TEAT
TEATS
TEE
TEED
TEEM
TEEMED
TEEMING
TEEMS
TEEN
TEENAGER
TEENAGERS
TEENS
TEES
TEETER
TEETERING
TEETERS
TEETH
TEETHE
TEETHED
TEETHES
TEETHING
TEMP
TEMPER
TEMPERS
TEMPLATE
TEMPLATES
TEMPLE
TEMPLES
TEMPO
TEMPOS
TEMPS
TEMPT
TEMPTED
TEMPTING
TEMPTS
TEN
TEND
TENDER
TENDERS
TENDRIL
TENDRILS
TENDS
TENET
TENETS
TENOR
TENORS
TENS
TENSE
TENSED
TENSER
TENSILE
TENT
TENTH
TENTHS
TENTS
TEPID
TERM
TERMED
TERMINAL
TERMINALS
TERMING
TERMS
TERN
TERNS
TERSE
TEST
TESTED
TESTER
TESTING
TETHER
TETHERED
TETHERING
TETHERS
THAN
THANE
THAT
THE
THEATER
THEATERS
THEATRE
THEATRES
THEE
THEIR
THEIRS
THEIST
THEM
THEME
THEMES
THEN
THEOREM
THEOREMS
THERE
THERMAL
THERMALS
THESE
THETA
THIN
THINE
THING
THINGS
THINS
THIRD
THIRDS
THIRST
THIS
THISTLE
THONG
THONGS
THORN
THORNS
THOSE
THREAD
THREADING
THREADS
THREAT
THREATS
THREE
THREES
THROAT
THROATS
THROE
THROES
THRONE
THRONES
TIARA
TIARAS
TIDAL
TIDE
TIDES
TIE
TIED
TIER
TIERS
TIES
TIGER
TIGERS
TIGHT
TIGHTEN
TIGHTER
TILDE
TILDES
TILE
TILED
TILES
TILT
TILTED
TILTS
TIME
TIMED
TIMER
TIMERS
TIMES
TIN
TINE
TINES
TINGE
TINGED
TINGES
TINGLE
TINGLED
TINGLES
TINS
TINSEL
TINT
TINTED
TINTS
TIP
TIPS
TIRADE
TIRADES
TIRE
TIRED
TIRES
TIS
TITAN
TITANS
TITHE
TITHED
TITHES
TITLE
TITLES
TOAD
TOADS
TOAST
TOASTED
TOASTER
TOASTING
TOE
TOED
TOENAIL
TOENAILS
TOES
TOGA
TOGAS
TOGETHER
TOGS
TOIL
TOILED
TOILET
TOILETS
TOILS
TOLD
TOM
TOME
TOMES
TOMS
TON
TONAL
TONE
TONED
TONER
TONERS
TONES
TONG
TONGS
TONS
TOP
TOPS
TOR
TORE
TORN
TORPID
TORS
TORT
TORTE
TORTES
TORTS
TOT
TOTAL
TOTALS
TOTE
TOTED
TOTEM
TOTEMS
TOTES
TOTING
TOTS
TRADE
TRADES
TRADING
TRAIL
TRAILED
TRAILS
TRAIN
TRAINED
TRAINS
TRAIT
TRAITS
TRAM
TRAMP
TRAMPED
TRAMPING
TRAMPLE
TRAMPLED
TRAMPLES
TRAMPLING
TRAMPS
TRAMS
TRAP
TRAPS
TRASH
TRASHED
TREAD
TREADS
TREAT
TREATED
TREATING
TREATS
TREE
TREED
TREES
TREND
TRENDS
TRIAD
TRIADS
TRIAGE
TRIAGES
TRIAL
TRIALS
TRIANGLE
TRIANGLES
TRIDENT
TRIDENTS
TRIED
TRIES
TRIM
TRIMS
TRIO
TRIOS
TRIP
TRIPE
TRIPLE
TRIPLES
TRIPOD
TRIPODS
TRIPS
TRITE
TROD
TROPE
TROPES
TROT
TROTS
TSAR
