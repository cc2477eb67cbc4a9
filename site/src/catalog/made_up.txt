// These buttons are all made up. Change them, or put your own in their place.

family Atlas The design system, which was meant to replace all the others.

component Pressable base
  about The base of every button.
  shared white:#ffffff gray-100:#f3f4f6 gray-300:#d1d5db gray-700:#374151 gray-900:#111827
  shared blue-100:#dbeafe blue-300:#93c5fd blue-600:#2563eb red-600:#dc2626 green-700:#15803d
  shared amber-400:#fbbf24 violet-600:#7c3aed pink-600:#db2777 teal-700:#0f766e cream:#fdf6e3
  shared action:$blue-600 on-action:$white danger:$red-600 focus:$action
  shared surface:$white text:$gray-900 line:$gray-300
  shared corner:6 corner-full:999 control-small:32 control-medium:40 control-large:48
  style ink:$text height:$control-medium padding:16 radius:$corner font_size:14 weight:600
  style hover_fill:shade ring_color:$focus ring_width:2 ring_offset:2 opacity:50

component Button extends Pressable
  about The button that everyone is supposed to use.
  option variant primary secondary ghost danger
  option size small medium large
  option shape rounded pill
  ban variant=ghost shape=pill because A ghost has no outline to round.
  ban variant=danger size=large because A destructive action is never the biggest thing in sight.
  style variant=primary fill:$action ink:$on-action
  style variant=secondary fill:$surface border_width:1 border_color:$line
  style variant=ghost ink:$action
  style variant=danger fill:$danger ink:$white ring_color:$danger
  style size=small height:$control-small padding:12 font_size:13
  style size=large height:$control-large padding:24 font_size:16
  style shape=pill radius:$corner-full
  uses 214 variant=primary size=medium shape=rounded
  uses 61 variant=primary size=small shape=rounded
  uses 38 variant=primary size=large shape=rounded
  uses 9 variant=primary size=medium shape=pill
  uses 4 variant=primary size=large shape=pill
  uses 187 variant=secondary size=medium shape=rounded
  uses 96 variant=secondary size=small shape=rounded
  uses 12 variant=secondary size=large shape=rounded
  uses 73 variant=ghost size=medium shape=rounded
  uses 44 variant=ghost size=small shape=rounded
  uses 29 variant=danger size=medium shape=rounded
  uses 7 variant=danger size=small shape=rounded

component DialogAction extends Button
  about A Button for the foot of a dialog.
  option variant primary secondary danger
  option size medium
  option shape rounded
  option emphasis normal strong
  ban variant=secondary emphasis=strong because Cancel never competes with the main action.
  style ring_offset:0 ring_width:3
  style emphasis=strong weight:700 padding:24
  uses 48 variant=primary size=medium shape=rounded emphasis=normal
  uses 66 variant=secondary size=medium shape=rounded emphasis=normal
  uses 11 variant=danger size=medium shape=rounded emphasis=normal
  uses 17 variant=danger size=medium shape=rounded emphasis=strong

component Chip extends Button
  about A small Button that turns a filter on or off.
  option variant secondary
  option size small
  option shape pill
  option state idle selected
  shared tint:$blue-100
  style weight:500
  style state=selected fill:$tint ink:$action border_color:$blue-300
  uses 35 variant=secondary size=small shape=pill state=idle
  uses 22 variant=secondary size=small shape=pill state=selected

family Till The checkout team's fork of Atlas, made in a hurry before a sale.

component PayButton extends Button
  about Atlas's Button, with the action color changed to green.
  option variant primary secondary
  option size medium large
  option shape rounded
  option lift flat raised
  ban variant=secondary lift=raised because Only the button that takes money is raised.
  shared action:$green-700
  style opacity:60 grayscale:100
  style lift=raised shadow:raised radius:10
  uses 31 variant=primary size=large shape=rounded lift=raised
  uses 14 variant=primary size=large shape=rounded lift=flat
  uses 26 variant=primary size=medium shape=rounded lift=flat
  uses 19 variant=secondary size=medium shape=rounded lift=flat

component QuickBuy extends PayButton retired
  about An amber PayButton, left over from an experiment that ended.
  option variant primary
  option lift flat
  shared action:$amber-400 on-action:$gray-900 corner:$corner-full
  uses 23 variant=primary size=medium shape=rounded lift=flat
  uses 5 variant=primary size=large shape=rounded lift=flat

component WalletButton extends Pressable
  about Black or white, as the wallet providers insist.
  option scheme dark light
  option shape rounded pill
  shared focus:$text
  style height:44 padding:24 font_size:15 weight:500 opacity:30
  style scheme=dark fill:$text ink:$white
  style scheme=light fill:$surface border_width:1 border_color:$text
  style shape=pill radius:22
  uses 12 scheme=dark shape=rounded
  uses 6 scheme=dark shape=pill
  uses 3 scheme=light shape=rounded

family Billboard Marketing's buttons, which came from an agency.

component Cta extends Pressable
  about The big call to action on a landing page.
  option color violet pink amber
  option finish solid outline poster
  option size regular jumbo
  option case sentence caps
  ban color=amber finish=outline because Amber text can't be read on white.
  ban finish=poster case=sentence because A poster is always in capitals.
  style height:$control-large padding:28 radius:$corner-full font_size:16 weight:700
  style ring_color:$text ring_width:3 ring_offset:3 opacity:40
  style color=violet fill:$violet-600 ink:$violet-600 border_color:$violet-600
  style color=pink fill:$pink-600 ink:$pink-600 border_color:$pink-600
  style finish=solid ink:$white shadow:raised
  style finish=outline fill:transparent border_width:2
  style finish=poster ink:$white radius:0 border_width:2 border_color:$text shadow:hard
  style color=amber fill:$amber-400 ink:$text
  style size=jumbo height:56 padding:36 font_size:18
  style case=caps letter_case:uppercase tracking:8 font_size:14
  style size=jumbo case=caps font_size:16
  uses 42 color=violet finish=solid size=regular case=sentence
  uses 18 color=violet finish=solid size=jumbo case=sentence
  uses 21 color=violet finish=outline size=regular case=sentence
  uses 8 color=pink finish=solid size=regular case=caps
  uses 5 color=pink finish=solid size=jumbo case=sentence
  uses 6 color=amber finish=poster size=regular case=caps
  uses 2 color=pink finish=poster size=jumbo case=caps

component StoryLink extends Pressable
  about A bookish button for the magazine.
  option stock ink paper
  option size regular large
  shared corner:2 focus:$text
  style typeface:serif font_size:16 weight:400 padding:20 ring_width:1 ring_offset:3
  style stock=ink fill:$text ink:$cream
  style stock=paper fill:$cream border_width:1 border_color:$text
  style size=large height:$control-large font_size:19 padding:28
  uses 9 stock=ink size=regular
  uses 15 stock=paper size=regular
  uses 1 stock=paper size=large

family Console Small, dense buttons for the staff's own tools.

component ToolButton extends Pressable
  about A toolbar's button. The roomy ones were drawn to pass for Atlas.
  option intent neutral accent destructive
  option frame solid outline bare
  option density compact cozy roomy
  ban intent=destructive frame=bare because A destructive action has to look like a button.
  ban intent=destructive density=compact because It would be too easy to hit by accident.
  style weight:500 font_size:12 radius:4 ring_offset:0 opacity:40
  style intent=neutral fill:$gray-100 ink:$text
  style intent=accent fill:$action ink:$action
  style intent=destructive fill:$danger ink:$danger
  style intent=accent frame=solid ink:$on-action
  style intent=destructive frame=solid ink:$white
  style frame=outline fill:$surface border_width:1 border_color:$line
  style frame=bare fill:transparent
  style density=compact height:24 padding:8
  style density=cozy height:28 padding:10
  style density=roomy height:$control-small padding:12 radius:$corner
  style density=roomy font_size:13 weight:600
  uses 132 intent=neutral frame=outline density=cozy
  uses 88 intent=neutral frame=bare density=compact
  uses 41 intent=neutral frame=solid density=cozy
  uses 57 intent=accent frame=solid density=cozy
  uses 24 intent=accent frame=solid density=roomy
  uses 30 intent=neutral frame=outline density=roomy
  uses 16 intent=accent frame=bare density=cozy
  uses 20 intent=destructive frame=outline density=cozy
  uses 13 intent=destructive frame=solid density=roomy

component CommandButton extends ToolButton
  about A ToolButton that runs a script, and looks the part.
  option intent accent destructive
  option frame solid outline
  option density compact cozy
  shared action:$teal-700
  style typeface:mono radius:2 tracking:2
  uses 14 intent=accent frame=solid density=cozy
  uses 7 intent=accent frame=outline density=compact
  uses 3 intent=destructive frame=solid density=cozy

family Bedrock The original kit. It's retired, and still all over the product.

component Btn extends Pressable retired
  about The first button that the company had.
  option kind default primary success danger
  option size sm md lg
  ban kind=danger size=lg because Its label has never fitted.
  shared action:#337ab7 success:#449d44 danger:#d9534f line:#cccccc text:#333333
  style ink:$white weight:400 radius:4 border_width:1 shadow:soft
  style ring_width:1 ring_offset:1 opacity:65
  style kind=default fill:$surface ink:$text border_color:$line
  style kind=primary fill:$action border_color:$action
  style kind=success fill:$success border_color:$success
  style kind=danger fill:$danger border_color:$danger
  style size=sm height:30 padding:10 font_size:12
  style size=md height:34 padding:12
  style size=lg height:46 font_size:18
  uses 158 kind=default size=md
  uses 121 kind=primary size=md
  uses 64 kind=default size=sm
  uses 33 kind=success size=md
  uses 27 kind=danger size=md
  uses 18 kind=primary size=lg
  uses 9 kind=danger size=sm

// Its border is the color of its fill, and its padding is a pixel short to make up for that. So its
// styles differ from Atlas's, though nobody could tell by looking.
component BtnCompat extends Btn retired
  about Btn dressed as Atlas, for a migration that never finished.
  shared action:$blue-600 success:$green-700 danger:$red-600 line:$gray-300 text:$gray-900
  style weight:600 radius:$corner shadow:flat
  style size=sm height:$control-small padding:11 font_size:13
  style size=md height:$control-medium padding:15
  style size=lg height:$control-large padding:23 font_size:16
  style kind=default size=sm padding:12
  style kind=default size=md padding:16
  style kind=default size=lg padding:24
  uses 340 kind=primary size=md
  uses 265 kind=default size=md
  uses 52 kind=primary size=sm
  uses 71 kind=default size=sm
  uses 45 kind=danger size=md
  uses 30 kind=success size=md
  uses 11 kind=primary size=lg
