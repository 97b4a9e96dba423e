// Stains that a person has judged by eye, as the codes of their links.
import ../picture/link_code
import ./fern { Fern }

// These are blobs.
pub const smudge = "manganese_-9332.936.1434.8721.-1.1232_-5888.-765.-5433.4504.3.1093_3432.1960.409.3528.-35.490_106.-225.-14.1841.0.41"
pub const ragged_blot = "manganese_4836.2146.-3959.6439.28.4298_-2679.-5417.2433.-1882.72.4073_8763.3656.-1874.3982.-47.3766_-8126.910.-307.-4703.37.4732"
pub const upright_bar = "manganese_5000.0.0.5000.-600.0_5000.0.0.5000.600.0_5000.0.0.5000.-600.5000_5000.0.0.5000.600.5000"
pub const slanted_bar = "manganese_5000.0.0.5000.0.0_5000.0.0.5000.850.-850_5000.0.0.5000.3500.3500_5000.0.0.5000.4350.2650"

pub const dust =
  "manganese_2000.0.0.2000.0.0_2000.0.0.2000.8000.0_2000.0.0.2000.0.8000_2000.0.0.2000.8000.8000"

pub const clumped_dust = "manganese_2809.1053.-1053.2809.1623.4374_-2520.1628.-1628.-2520.3637.7594_-1990.-2245.2245.-1990.5486.6185_1836.2373.-2373.1836.7739.5952"

// These are sparse, but they're ferns.
pub const open_spiral = "manganese_8972.2609.-2825.9003.0.2350_-998.-342.994.3601.-111.3851_363.681.-64.434.-52.780_-102.-110.6.2221.-2.57"
pub const twig = "manganese_-6827.-66.-76.7260.0.2730_2334.-2705.2405.3221.17.2812_17.6555.-2814.-302.-32.384_26.-2461.1002.-49.-34.285_180.194.-20.2944.1.4"

pub fn fern_of(code: Str) -> Fern {
  link_code.decode(code)?.fern else panic("that code is damaged")
}
