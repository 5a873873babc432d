# A character for each syllable of Standard Mandarin, and its reading. Don't make this list from
# src/inventory.stet, since it's there to check that chart.
#
# These are from ICU 72 (`uconv -x Han-Latin`), which was run on every Han character. Of the
# spellings that it gave, this leaves out the interjections m, n and hm, and the nonstandard din
# and wong.
阿=ā 哀=āi 俺=ǎn 昂=áng 傲=ào
八=bā 佰=bǎi 伴=bàn 傍=bàng 保=bǎo 倍=bèi 奔=bēn 崩=bēng 壁=bì
便=biàn 𰻝=biáng 彪=biāo 别=bié 宾=bīn 丙=bǐng 伯=bó 不=bù
擦=cā 彩=cǎi 参=cān 仓=cāng 操=cāo 侧=cè 𤭢=cèi 岑=cén 层=céng
叉=chā 拆=chāi 产=chǎn 倡=chàng 吵=chǎo 彻=chè 尘=chén 乘=chéng 侈=chǐ
充=chōng 丑=chǒu 储=chǔ 欻=chuā 揣=chuāi 串=chuàn 创=chuàng 吹=chuī 唇=chún
戳=chuō 伺=cì 丛=cóng 凑=còu 促=cù 窜=cuàn 催=cuī 存=cún 挫=cuò
大=dà 代=dài 丹=dān 党=dǎng 倒=dào 得=dé 扥=dèn 凳=dèng 低=dī
佃=diàn 凋=diāo 叠=dié 丁=dīng 丢=diū 东=dōng 兜=dōu 堵=dǔ 断=duàn
兑=duì 吨=dūn 剁=duò
俄=é 诶=éi 恩=ēn 鞥=ēng 二=èr
乏=fá 凡=fán 仿=fǎng 匪=fěi 份=fèn 丰=fēng 覅=fiào 坲=fó 否=fǒu
付=fù
嘎=gā 改=gǎi 干=gàn 冈=gāng 告=gào 个=gè 给=gěi 根=gēn 埂=gěng
供=gōng 勾=gōu 估=gū 刮=guā 乖=guāi 关=guān 光=guāng 傀=guī 棍=gùn
国=guó
哈=hā 亥=hài 函=hán 夯=hāng 号=hào 何=hé 嘿=hēi 很=hěn 亨=hēng
哄=hōng 侯=hóu 乎=hū 划=huà 坏=huài 唤=huàn 凰=huáng 会=huì 婚=hūn
伙=huǒ
伎=jì 价=jià 件=jiàn 僵=jiāng 交=jiāo 介=jiè 仅=jǐn 井=jǐng 炯=jiǒng
久=jiǔ 举=jǔ 倦=juàn 倔=jué 俊=jùn
卡=kǎ 凯=kǎi 刊=kān 亢=kàng 拷=kǎo 克=kè 剋=kēi 啃=kěn 吭=kēng
孔=kǒng 口=kǒu 哭=kū 垮=kuǎ 侩=kuài 宽=kuān 况=kuàng 亏=kuī 困=kùn
廓=kuò
喇=lǎ 来=lái 兰=lán 廊=láng 佬=lǎo 乐=lè 儡=lěi 冷=lěng 丽=lì
俩=liǎ 帘=lián 两=liǎng 僚=liáo 列=liè 临=lín 令=lìng 六=liù 囖=lo
咙=lóng 娄=lóu 卢=lú 乱=luàn 仑=lún 洛=luò 侣=lǚ 掠=lüè
妈=mā 买=mǎi 慢=màn 忙=máng 冒=mào 嚒=mē 妹=mèi 门=mén 孟=mèng
密=mì 免=miǎn 妙=miào 灭=miè 悯=mǐn 名=míng 谬=miù 墨=mò 某=mǒu
亩=mǔ
呐=nà 乃=nǎi 南=nán 囊=náng 恼=nǎo 疒=nè 内=nèi 嫩=nèn 能=néng
你=nǐ 年=nián 娘=niáng 尿=niào 啮=niè 您=nín 凝=níng 扭=niǔ 农=nóng
耨=nòu 努=nǔ 暖=nuǎn 黁=nún 懦=nuò 女=nǚ 疟=nüè
哦=ó 偶=ǒu
啪=pā 徘=pái 判=pàn 乓=pāng 刨=páo 佩=pèi 喷=pēn 彭=péng 僻=pì
偏=piān 漂=piào 撇=piē 品=pǐn 乒=pīng 坡=pō 剖=pōu 仆=pū
七=qī 恰=qià 乾=qián 呛=qiāng 乔=qiáo 且=qiě 亲=qīn 倾=qīng 琼=qióng
丘=qiū 区=qū 全=quán 却=què 群=qún
冉=rǎn 嚷=rǎng 扰=rǎo 惹=rě 人=rén 仍=réng 日=rì 冗=rǒng 揉=róu
乳=rǔ 挼=ruá 软=ruǎn 瑞=ruì 润=rùn 弱=ruò
撒=sā 塞=sāi 三=sān 丧=sàng 嫂=sǎo 涩=sè 森=sēn 僧=sēng 傻=shǎ
晒=shài 删=shān 上=shàng 勺=sháo 奢=shē 谁=shéi 什=shén 剩=shèng 世=shì
兽=shòu 书=shū 刷=shuā 帅=shuài 拴=shuān 双=shuāng 水=shuǐ 吮=shǔn 朔=shuò
丝=sī 宋=sòng 嗽=sòu 俗=sú 算=suàn 岁=suì 孙=sūn 唆=suō
他=tā 台=tái 叹=tàn 倘=tǎng 套=tào 特=tè 疼=téng 体=tǐ 填=tián
挑=tiāo 帖=tiē 亭=tíng 同=tóng 偷=tōu 兔=tù 团=tuán 推=tuī 吞=tūn
唾=tuò
娃=wá 外=wài 万=wàn 亡=wáng 为=wèi 吻=wěn 嗡=wēng 卧=wò 乌=wū
习=xí 下=xià 仙=xiān 乡=xiāng 哮=xiāo 些=xiē 信=xìn 兴=xìng 兄=xiōng
休=xiū 叙=xù 喧=xuān 削=xuē 勋=xūn
丫=yā 严=yán 仰=yǎng 咬=yǎo 业=yè 一=yī 印=yìn 婴=yīng 哟=yō
佣=yōng 优=yōu 与=yǔ 元=yuán 岳=yuè 云=yún
匝=zā 再=zài 咱=zán 脏=zàng 凿=záo 则=zé 贼=zéi 怎=zěn 增=zēng
乍=zhà 债=zhài 占=zhàn 丈=zhàng 兆=zhào 哲=zhé 侦=zhēn 争=zhēng 之=zhī
中=zhōng 周=zhōu 主=zhǔ 抓=zhuā 拽=zhuāi 专=zhuān 壮=zhuàng 坠=zhuì 准=zhǔn
卓=zhuō 仔=zǐ 宗=zōng 奏=zòu 卒=zú 纂=zuǎn 嘴=zuǐ 尊=zūn 佐=zuǒ

# ICU gives one reading for a character. These are second readings, and were added by hand.
得=děi 嗲=diǎ 孿=lüán 塞=sēi 忒=tēi 崖=yái 这=zhèi
