// The storybook's colors. Everything is painted from one short list, so each edition hangs
// together.
import shading { Rgb, srgb }

pub table Edition | title: Str {
  gouache         | "Summer gouache"
  woodcut         | "Folk woodcut"
  bedtime         | "Bedtime"
  china           | "Blue china"
}

pub table Paint | gouache: u32 | woodcut: u32 | bedtime: u32 | china: u32 {
  ink           | 0x33201e     | 0x1d1210     | 0x130f2b     | 0x0f1f5c
  paper         | 0xfff6df     | 0xf9ecc8     | 0xdfe0f5     | 0xffffff
  sky           | 0x2f86b0     | 0xc2402a     | 0x0d1038     | 0x3f6cc4
  low_sky       | 0x8fd3d6     | 0xe88a42     | 0x2c2f78     | 0xb5cdf2
  horizon       | 0xfcecc4     | 0xf7dc9a     | 0x6b4f96     | 0xf6f8fc
  sun           | 0xffcf4a     | 0xfbe7a8     | 0xfff3c4     | 0xf3cf6b
  far_hill      | 0x6cad9c     | 0xe09a48     | 0x42478c     | 0xb4c8ee
  hill          | 0xa5c25a     | 0xa8a04a     | 0x356585     | 0xdde7f8
  wheat         | 0xe2bf48     | 0xdcab3a     | 0x5a5fa8     | 0xf6edd2
  grass         | 0x6ea43c     | 0x66793a     | 0x2f7a78     | 0x6f97dc
  leaf          | 0x35824a     | 0x2f5a40     | 0x3a9c82     | 0x2f58b4
  topsoil       | 0x472c24     | 0x2a1b18     | 0x211a3e     | 0x16296e
  clay          | 0x7a452c     | 0x63271c     | 0x43285a     | 0x2a4aa2
  bedrock       | 0x3d3044     | 0x2b2d2b     | 0x14152c     | 0x0e1a4a
  hollow        | 0x21130f     | 0x120a09     | 0x0b0818     | 0x091238
  root          | 0xf2dab0     | 0xf7e5b8     | 0xbfeee8     | 0xeef4ff
  glow          | 0xff9a1f     | 0xff6a1c     | 0xff6fb0     | 0xffb42e
  blaze         | 0xffcf4a     | 0xffc650     | 0xffcb58     | 0xf3cf50
  turnip        | 0xb23c8e     | 0xe8a521     | 0xb25ad6     | 0x2a50bd
  skin          | 0xf7c59c     | 0xf5d3a0     | 0xe6bcb4     | 0xfdf6ee
  red           | 0xdb4433     | 0xcf2f1f     | 0xd0507a     | 0x2243a8
  yellow        | 0xf3b935     | 0xeab02e     | 0xf2c866     | 0xecc25a
  blue          | 0x3a70b0     | 0x2c5d66     | 0x5a6fd6     | 0x86abe8
  wood          | 0xa96d3c     | 0x9c5426     | 0x86608a     | 0x5a7fd0
  stone         | 0x978f93     | 0x8d8470     | 0x68709e     | 0x9db2de
  metal         | 0xc3d3d8     | 0xcdc8b0     | 0xb0c2e6     | 0xd3e0f7
  water         | 0x7fd6f7     | 0x8fd0cc     | 0x7fe4ff     | 0xa9e6ff
}

pub type Paints { colors: List<Rgb>, pub readonly is_night: Bool }
  where colors.size == Paint.all.size

pub fn Paints.new(edition: Edition) -> Paints {
  colors = Paint.all.map(paint => srgb(match edition {
    :gouache => paint.gouache
    :woodcut => paint.woodcut
    :bedtime => paint.bedtime
    :china => paint.china
  }))

  Paints { colors, is_night: edition == :bedtime }
}

pub fn Paints.of(self, paint: Paint) -> Rgb { @colors[Int(paint)] }
