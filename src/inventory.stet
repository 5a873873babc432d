// The legal syllables of Standard Mandarin, in lower case and without their tones.

import ./syllable { Tone, can_take_mark, is_vowel }

// There's a row for each initial. A few are colloquial or used only in Taiwan, such as "biang" and
// "yai", but dictionaries list them.
const chart = """
  a ai an ang ao e ei en eng er o ou
  ya yai yan yang yao ye yi yin ying yo yong you yu yuan yue yun
  wa wai wan wang wei wen weng wo wu
  ba bai ban bang bao bei ben beng bi bian biang biao bie bin bing bo bu
  pa pai pan pang pao pei pen peng pi pian piao pie pin ping po pou pu
  ma mai man mang mao me mei men meng mi mian miao mie min ming miu mo mou mu
  fa fan fang fei fen feng fiao fo fou fu
  da dai dan dang dao de dei den deng di dia dian diao die ding diu dong dou du duan dui dun duo
  ta tai tan tang tao te tei teng ti tian tiao tie ting tong tou tu tuan tui tun tuo
  na nai nan nang nao ne nei nen neng ni nian niang niao nie nin ning niu nong nou
    nu nuan nun nuo nü nüe
  la lai lan lang lao le lei leng li lia lian liang liao lie lin ling liu lo long lou
    lu luan lun luo lü lüan lüe
  ga gai gan gang gao ge gei gen geng gong gou gu gua guai guan guang gui gun guo
  ka kai kan kang kao ke kei ken keng kong kou ku kua kuai kuan kuang kui kun kuo
  ha hai han hang hao he hei hen heng hong hou hu hua huai huan huang hui hun huo
  ji jia jian jiang jiao jie jin jing jiong jiu ju juan jue jun
  qi qia qian qiang qiao qie qin qing qiong qiu qu quan que qun
  xi xia xian xiang xiao xie xin xing xiong xiu xu xuan xue xun
  zha zhai zhan zhang zhao zhe zhei zhen zheng zhi zhong zhou
    zhu zhua zhuai zhuan zhuang zhui zhun zhuo
  cha chai chan chang chao che chen cheng chi chong chou chu chua chuai chuan chuang chui chun chuo
  sha shai shan shang shao she shei shen sheng shi shou shu shua shuai shuan shuang shui shun shuo
  ran rang rao re ren reng ri rong rou ru rua ruan rui run ruo
  za zai zan zang zao ze zei zen zeng zi zong zou zu zuan zui zun zuo
  ca cai can cang cao ce cei cen ceng ci cong cou cu cuan cui cun cuo
  sa sai san sang sao se sei sen seng si song sou su suan sui sun suo
  """

pub const syllables: Set<Text> = Set.of(chart.words().map(word => "{word}"))

// The size of the longest syllables, such as "chuangr".
pub const max_letters = 7

// The proofs rely on these facts, and the build stops at a syllable that lacks one.
type Spelling = List<Char>
  where it.size <= max_letters
    and is_standard(it)
    and has_clear_edges(it)
    and it is not [.., 'r', 'r']

// Any syllable in the chart but "er" may take the suffix -r (erhua), as in "nǎr".
const spellings: Set<Spelling> = Set.of(
  syllables.keys()
    .flat_map(stem => if stem == "er" { List.filled(1, stem) } else { [stem, stem + "r"] })
    .map(text => Spelling(text.char_list()))
)

pub fn is_syllable(spelling: List<Char>) -> Bool { spellings.has(spelling) }

// These are legal only as whole words. Inside one, "a1n5" would become "ān" and lose a syllable.
fn is_interjection(spelling: [Char]) -> Bool {
  spelling is ['m'] | ['n'] | ['n', 'g'] | ['h', 'm'] | ['h', 'n', 'g'] | ['ê']
}

pub fn allows(letters: [Char], tone: Tone, is_whole_word: Bool) -> Bool {
  claim result == is_legal(letters, tone, is_whole_word)

  spelling = letters.map(lower)
  if is_syllable(spelling) { return true }

  // Dictionaries that put spaces between syllables write the suffix -r apart, as in "na3 r5".
  is_lone_suffix = spelling == ['r'] and tone is :neutral
  is_whole_word and (is_lone_suffix or is_interjection(spelling))
}

pub table lower(letter: Char) -> Char {
  'Ü'  => 'ü'
  'Ê'  => 'ê'
  else => letter.lower_ascii()
}

// Whether reading these letters would leave them as they are, and not take any for a typed ü.
pub fn is_standard(spelling: [Char]) -> Bool {
  spelling.all(letter => letter is 'a'..='u' | 'w'..='z' | 'ü' | 'ê')
    and spelling is not ['j' | 'q' | 'x' | 'y', 'ü', ..]
      | ['l' | 'n', 'u', 'e', ..]
      | ['u' | 'ü', ..]
    and every at in 1..spelling.size { spelling[at - 1] != 'u' or spelling[at] is not 'u' | 'ü' }
}

// Whether a syllable can be told from its neighbors, given an apostrophe before each a, e or o that
// starts one. Only n, g and r can follow its vowels, and if it starts with one, a vowel comes next.
pub fn has_clear_edges(spelling: [Char]) -> Bool {
  first_vowel = spelling.find_where(is_vowel) else return false
  spelling[0] is not 'i' | 'u' | 'ü' | 'ê'
    and (spelling[0] is not 'n' | 'g' | 'r' or first_vowel == 1)
    and every at in first_vowel + 1..spelling.size {
      if is_vowel(spelling[at]) {
        is_vowel(spelling[at - 1])
      } else {
        spelling[at] is 'n' | 'g' | 'r'
      }
    }
}

// The claims of other modules are written in terms of this definition.
pub spec fn is_legal(letters: [Char], tone: Tone, is_whole_word: Bool) -> Bool {
  opaque

  claim if result { 1 <= letters.size <= max_letters }
  claim if result { tone is :neutral or letters.any(can_take_mark) }

  spelling = letters.map(lower)
  is_word_only = spelling is ['m' | 'n' | 'ê'] | ['n', 'g'] | ['h', 'm'] | ['h', 'n', 'g']
    or (spelling is ['r'] and tone is :neutral)
  spellings.has(spelling) or (is_whole_word and is_word_only)
}

pub proof fn shape_of_legal(letters: [Char], tone: Tone, is_whole_word: Bool) {
  require is_legal(letters, tone, is_whole_word)
  claim is_standard(letters.map(lower))
  claim has_clear_edges(letters.map(lower))
    or (is_whole_word and (letters.size == 1 or not letters.map(lower).any(is_vowel)))
}
