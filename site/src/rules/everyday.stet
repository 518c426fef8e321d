// The words that may stay in an essay though they're in a student's name. Hiding every "will" would
// spoil Will's essay, and give him away.
import ./clean

// It goes by accents, so that Sơn isn't taken for "son".
pub fn has(spelling: Str) -> Bool { all.has(clean.without_invisibles(spelling).lower_ascii()) }

const all: Set<Text> = Set.of("{english} {particles}".words().list().map(word => Text(word)))

const particles = "da de del der di dos el la le van von"

// The commonest words, and common ones that are names too. An apostrophe ends a word, so "don't" is
// here as "don" and "t". A word that always has a capital, such as June, doesn't belong.
const english = """
  a ability able about above abroad accept access accident according account achieve across act
  action active activity actor actually add address administration admit adult advantage advice
  affect afford afraid after afternoon again against age agency agent ago agree agreement ahead aid
  aim air airport all allow almost alone along already also although always am among amount an
  analysis ancient and anger angry animal announce annual another answer ant any anyone anything
  anyway apart appear apple apply approach are area aren argue argument arm arms army around arrange
  arrive art article artist arts as ask asked assume at ate atom attack attempt attend attention
  attorney audience aunt author authority autumn available average avoid award aware away baby back
  bad bag bake baker balance ball ban band bang bank banks bar base basic basis bat bath battle bay
  be beach bean bear beat beautiful beauty became because become bed bee been beer before began
  begin beginning behavior behaviour behind being believe bell below belt benefit berry beside best
  bet better between beyond bicycle big bike bill billion bills bin bird birds birth bit bite black
  block blood blow blue board boat body bond bone book books born borrow boss both bottle bottom
  bought bowl box boy boys brain branch brave bread break breakfast bridge bright bring broad broke
  broken brother brought brown budget build building built burn bus buses bush business busy but
  butter buy by cake call called calm came camera camp campaign can cancer candidate cannot cap
  capital captain car card care career careful carried carry cars case cash castle cat catch caught
  cause cell cent center central centre century certain certainly chain chair challenge chance
  change channel chapter character charge charity chart chase cheap check cheese cherry chicken
  chief child children chin choice choose chord chose church circle cities citizen city civil claim
  class clean clear clearly climate climb clock close clothe clothes cloud club coach coal coast
  coat coffee cold collect collection college colony color colour column come comes coming comment
  commercial committee common community company compare complete computer concern conclusion
  condition conference congress connect consider consonant consumer contact contain continent
  continue contract control cook cool copy corn corner correct cost cotton could couldn council
  count countries country county couple course court cousin cover cow crease create credit crime
  crop cross crowd cry cultural culture cup current customer cut cycle d dad daily damage dance
  danger dangerous dark data date daughter dawn day days dead deal dear death debate decade decide
  decimal decision deep defence defense degree demand democrat democratic department depend describe
  desert design desk despite detail determine develop development dictionary did didn die difference
  different difficult dinner direct direction director discover discuss discussion disease distance
  distant divide division do doctor does doesn dog doing dollar don done door double doubt down draw
  dream dress drew drink drive driver drop drove drug dry duck due during duty each ear early earn
  earth ease easily east easy eat economic economy edge education effect effort egg eight either
  election electric element else employee empty end enemy energy engine enjoy enough enter entire
  environment environmental equal equate escape especially essay establish even evening event ever
  every everybody everyone everything evidence exact exactly exam example except excite executive
  exercise exist expect expensive experience experiment expert explain express extra eye eyes face
  fact factor factory fail fair faith fall family famous fan far farm farmer fashion fast fat father
  favor favorite favour favourite fear feature federal feed feel feeling feet fell felt few field
  fields fig fight figure fill film final finally financial find fine finger finish fire firm first
  fish fit five fix flat floor flow flower flowers fly focus follow following food foot football for
  force foreign forest forget form former forward found four fox fraction frank free freedom fresh
  friend friends from front fruit fuel full fun function fund funny further future gain game games
  garden gas gate gates gather gave general generation gentle get gets getting gift girl girls give
  given glad glass global go goal god goes going gold golden gone good goods got govern government
  grace grade grand grant grass gray great green grew grey ground group grow growth guess guest
  guide gun guy habit had hadn hair half hall ham hand hands hang happen happened happy hard harm
  has hasn hat hate have haven having he head health healthy hear heard heart heat heavy held hello
  help her here hero herself hi hide high higher hill hills him himself his history hit hold hole
  holiday home honey hop hope horse hospital hot hotel hour hours house how however huge human
  hundred hung hungry hunt hunter hurry hurt husband i ice idea ideas identify if ill image imagine
  impact important improve in inch include including income increase indeed indicate individual
  industry influence information insect inside instant instead institution instrument interest
  interesting international internet interview into introduce invent investment invite involve iron
  is island isn issue it item its itself jam job jobs join journey joy judge jump just justice keen
  keep kept key kick kid kids kill kind king kiss kitchen knew knight know knowledge known labor
  labour lack lady lake lamb land lane language large last late later laugh law lawyer lay lead
  leader leaf learn least leave led left leg legal length less lesson let letter level library lie
  life lift light like liked likely likes limit line link lion liquid list listen little live lived
  lives living ll local locate lock log lone long longer look looked looking lord lose loss lost lot
  lots loud love loved low lower luck lucky lunch m machine mad made magazine magnet mail main
  maintain major majority make makes making male mall man manage management manager many map march
  mark market marks marriage marry mass master match material matter may maybe me meal mean means
  meant measure meat media medical meet meeting melody member members memory men mention message met
  metal method middle might mile miles military milk mill million min mind mine minister minute
  minutes miss mission mistake mix model modern molecule mom moment money month months mood moon
  more morning most mother motion mount mountain mouse mouth move moved movement movie mr mrs ms
  much multiply mum music must my myself name nation national natural nature near nearly necessary
  neck need needed needs neighbor neighbour neither nest net network never new news newspaper next
  nice night nine no noble nobody noise none noon nor normal north nose not note nothing notice noun
  now nowadays number numeral nurse object observe occur ocean of off offer office officer official
  often oh oil ok okay old older on once one ones online only onto open opened operate operation
  opinion opportunity opposite option or orange order organ organization original other others our
  out outside over own owner oxygen pace pack page paid pain paint painting pair pan paper paragraph
  parent parents park parking parks part participant particular particularly partner party pass past
  path patient pattern pay peace pen people pepper per perfect perform performance perhaps period
  person personal pet phone photo phrase physical pick picture pie piece pin pink pitch place places
  plain plan plane planet plant plastic play played player playing please pleasure plenty plural
  plus poem point police policy political politics pollution pool poor pop popular population port
  pose position positive possible post pot pound power powers practice prefer prepare present
  president press pressure pretty prevent price prices pride prince print prison private prize
  probable probably problem problems process produce product production professional professor
  program programme project promise proper property protect proud prove provide public pull purpose
  push put quality quart quarter queen question questions quick quickly quiet quite quotient race
  radio rail rain raise ran range rare rate rather re reach read reading ready real reality realize
  really reason reasons receive recent recently recognize record red reduce reflect region relate
  relationship religious remain remember remove rent repeat reply report represent republican
  require research resource respect respond response responsibility rest restaurant result results
  return reveal rice rich ride rider right rights ring rise risk river rivers road roads rock role
  roll roof room root rope rose round route row royal rub rule rules run running rush s sad safe
  safety said sail sale salt same sand sang sat save saw say saying says scale scene school schools
  science scientist score screen sea search season seat second secret section security see seed seek
  seem seemed seems seen segment select self sell send senior sense sent sentence separate series
  serious serve service services set settle seven several sex sexual shake shall shape share sharp
  she sheep sheet shell shine ship shirt shoe shoot shop shopping shops shore short shot should
  shoulder shouldn shout show showed shown shut shy sick side sight sign significant silent silver
  similar simple simply sin since sing singer single sink sir sister sit site situation six size
  skill skin sky slave sleep slip slow slowly small smart smell smile smoke snow so social society
  soft soil sold soldier solution solve some somebody someone something sometimes son song songs
  sons soon sorry sort soul sound soup source south southern space speak special specific speech
  speed spell spend spent spirit spoke sport sports spot spread spring square staff stage stand
  standard star stars start started state statement states station stay stead steam steel step stick
  still stock stone stood stop store storm story straight strange strategy stream street streets
  stress stretch string strong structure student students study stuff style subject substance
  subtract success successful such sudden suddenly suffer suffix sugar suggest suit sum summer sun
  sung sunny supply support suppose sure surface surprise sweet swift swim syllable symbol system t
  table tail take taken takes taking talk tall task taste taught tax taxi tea teach teacher team
  technology teeth television tell temperature ten tend term terms test text than thank thanks that
  the their them theme themselves then theory there therefore these they thick thin thing things
  think thinking third this those though thought thousand threat three through throughout throw thus
  ticket tie till time times tin tiny tip tire tired title to today toe together told tomorrow ton
  tone tonight too took tool top topic total touch tough tour toward towards tower town toy track
  trade traditional traffic train training transport travel treat treatment tree trees trial
  triangle tried trip trouble truck true trust truth try trying tube turn turned tv two type uncle
  under understand union unit united university unless until up upon us use used useful using usual
  usually valley value van various vary ve verb very victim video view village violence visit voice
  vote vowel wage wait wake walk walked wall walls want wanted wants war warm was wash wasn waste
  watch water waters wave way ways we weak weapon wear weather week weekend weeks weight welcome
  well wells went were weren west western wet what whatever wheel when where whether which while
  white who whole whom whose why wide wife wild will willing win wind window wine wing winner winter
  wire wise wish with within without wolf woman women won wonder wonderful wood woods word words
  wore work worked worker workers working works world worry worse worst worth would wouldn write
  writer writing written wrong wrote yard yeah year years yellow yes yesterday yet you young younger
  your yours yourself youth zero zone zoo
  """

expect all.size > 1000 and has("Green") and has("gre\u{ad}en") and not has("lee") and not has("Sơn")
