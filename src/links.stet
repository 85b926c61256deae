// Which dice are linked, which means that they roll alike.
//
// A roll is a hash of the die plus the future's luck. So how two dice compare depends only on the
// gap between them, and the hash hides almost every gap well. These are the ones that it doesn't.
// They have to be found again if that hash changes.
//
// Several measures of how the rolls correlate were worked out for all 2^32 gaps, by a Fourier
// transform, and the 21,000 worst gaps were then sampled. One is listed if, for some two whole
// percents, there's a correlation of 0.005 or more between one roll being below the first and the
// other below the second. For the rolls' low halves, which only count for part of a triangular
// range, it takes 0.01.

// The dice that are linked with this one, which include itself.
pub fn linked_with(die: u32) -> List<u32> {
  gaps.map(gap => die +% gap) + gaps[1..].map(gap => die -% gap)
}

const gaps: List<u32> = [
  0x0000_0000, 0x0000_3c00, 0x0000_4400, 0x0007_dff8, 0x0007_e008, 0x0008_1ff8, 0x0008_2008,
  0x000b_fff4, 0x000c_000c, 0x001f_001f, 0x0021_ffde, 0x0021_ffe2, 0x0022_001e, 0x0022_0022,
  0x002f_ffd0, 0x0030_0030, 0x0040_ffbf, 0x0040_ffc1, 0x0041_003f, 0x0041_0041, 0x0043_ffbc,
  0x0044_0044, 0x005f_ffa0, 0x0060_0060, 0x0087_ff78, 0x0087_ff88, 0x0088_0078, 0x0088_0088,
  0x009f_ff60, 0x00a0_00a0, 0x00bf_ff40, 0x00c0_00c0, 0x00ff_ff00, 0x0100_0100, 0x010f_fef0,
  0x010f_ff10, 0x0110_00f0, 0x0110_0110, 0x013f_fec0, 0x013f_ff40, 0x0140_00c0, 0x0140_0140,
  0x015f_fea0, 0x0160_0160, 0x01bf_fdc0, 0x01bf_fe40, 0x01c0_01c0, 0x01c0_0240, 0x01ff_fe00,
  0x0200_0200, 0x021f_fde0, 0x021f_fe20, 0x0220_01e0, 0x0220_0220, 0x027f_f980, 0x027f_fa80,
  0x027f_fb80, 0x027f_fc80, 0x027f_fd80, 0x027f_fe80, 0x027f_ff80, 0x0280_0080, 0x0280_0180,
  0x0280_0280, 0x0280_0380, 0x0280_0480, 0x0280_0580, 0x0280_0680, 0x02ff_fb00, 0x02ff_fd00,
  0x02ff_ff00, 0x0300_0100, 0x0300_0300, 0x0300_0500, 0x037f_fc80, 0x0380_0380, 0x03ff_9c00,
  0x03ff_a400, 0x03ff_fc00, 0x0400_0400, 0x0400_5c00, 0x0400_6400, 0x043f_fbc0, 0x043f_fc40,
  0x0440_03c0, 0x0440_0440, 0x049f_fb60, 0x049f_fba0, 0x049f_fc60, 0x049f_fca0, 0x04a0_0360,
  0x04a0_03a0, 0x04a0_0460, 0x04a0_04a0, 0x04ff_f500, 0x04ff_f900, 0x04ff_fb00, 0x04ff_fd00,
  0x0500_0300, 0x0500_0500, 0x0500_0700, 0x0500_0b00, 0x05ff_f600, 0x05ff_fa00, 0x05ff_fe00,
  0x0600_0200, 0x0600_0600, 0x0600_0a00, 0x07cf_f7d0, 0x07cf_f830, 0x07d0_07d0, 0x07d0_0830,
  0x07ff_e800, 0x07ff_f800, 0x0800_0800, 0x0800_1800, 0x087f_f780, 0x087f_f880, 0x0880_0780,
  0x0880_0880, 0x09ff_f600, 0x09ff_fa00, 0x0a00_0600, 0x0a00_0a00, 0x0aff_f300, 0x0aff_f500,
  0x0b00_0500, 0x0b00_0b00, 0x0b00_0d00, 0x0bff_ec00, 0x0bff_f400, 0x0bff_fc00, 0x0c00_0400,
  0x0c00_0c00, 0x0c00_1400, 0x0d7f_f280, 0x0d80_0d80, 0x0dff_ee00, 0x0dff_f200, 0x0e00_0e00,
  0x0e00_1200, 0x0eff_ef00, 0x0eff_f100, 0x0f00_0f00, 0x0f00_1100, 0x0fff_d000, 0x0fff_f000,
  0x1000_1000, 0x1000_3000, 0x10ff_ef00, 0x10ff_f100, 0x1100_0f00, 0x1100_1100, 0x13ff_cc00,
  0x13ff_d400, 0x13ff_dc00, 0x13ff_e400, 0x13ff_ec00, 0x13ff_f400, 0x1400_0c00, 0x1400_1400,
  0x1400_1c00, 0x1400_2400, 0x1400_2c00, 0x1400_3400, 0x15ff_e600, 0x15ff_ea00, 0x15ff_f600,
  0x1600_0a00, 0x1600_1600, 0x1600_1a00, 0x17ff_d800, 0x17ff_e800, 0x17ff_f800, 0x1800_0800,
  0x1800_1800, 0x1800_2800, 0x197f_e680, 0x197f_e980, 0x1980_1680, 0x1980_1980, 0x1aff_db00,
  0x1aff_e300, 0x1aff_e500, 0x1b00_1b00, 0x1b00_1d00, 0x1b00_2500, 0x1bff_9c00, 0x1bff_a400,
  0x1bff_dc00, 0x1bff_e400, 0x1bff_ec00, 0x1c00_1400, 0x1c00_1c00, 0x1c00_2400, 0x1c00_5c00,
  0x1c00_6400, 0x1f7f_df80, 0x1f7f_e080, 0x1f80_1f80, 0x1f80_2080, 0x1fff_2000, 0x1fff_6000,
  0x1fff_a000, 0x1fff_c000, 0x1fff_e000, 0x2000_2000, 0x2000_4000, 0x2000_6000, 0x2000_a000,
  0x2000_e000, 0x21ff_de00, 0x21ff_e200, 0x2200_1e00, 0x2200_2200, 0x227f_dd80, 0x227f_de80,
  0x227f_e180, 0x227f_e280, 0x2280_1d80, 0x2280_1e80, 0x2280_2180, 0x2280_2280, 0x23ff_dc00,
  0x2400_2400, 0x24ff_db00, 0x24ff_dd00, 0x24ff_e300, 0x24ff_e500, 0x2500_1b00, 0x2500_1d00,
  0x2500_2300, 0x2500_2500, 0x27ff_9800, 0x27ff_a800, 0x27ff_b800, 0x27ff_c800, 0x27ff_d800,
  0x27ff_e800, 0x2800_1800, 0x2800_2800, 0x2800_3800, 0x2800_4800, 0x2800_5800, 0x2800_6800,
  0x282f_d7d0, 0x282f_d830, 0x2830_27d0, 0x2830_2830, 0x2bff_d400, 0x2c00_2c00, 0x2d7f_cd80,
  0x2d7f_d280, 0x2d80_2d80, 0x2d80_3280, 0x2fff_3000, 0x2fff_5000, 0x2fff_9000, 0x2fff_b000,
  0x2fff_d000, 0x2fff_f000, 0x3000_1000, 0x3000_3000, 0x3000_5000, 0x3000_7000, 0x3000_b000,
  0x3000_d000, 0x307f_cf80, 0x307f_d080, 0x3080_2f80, 0x3080_3080, 0x33ff_b400, 0x33ff_cc00,
  0x33ff_d400, 0x3400_2c00, 0x3400_3400, 0x3400_4c00, 0x35ff_ca00, 0x3600_3600, 0x37ff_b800,
  0x37ff_c800, 0x3800_3800, 0x3800_4800, 0x3aff_bb00, 0x3aff_bd00, 0x3aff_c300, 0x3aff_c500,
  0x3b00_3b00, 0x3b00_3d00, 0x3b00_4300, 0x3b00_4500, 0x3bff_bc00, 0x3bff_c400, 0x3c00_0000,
  0x3c00_3c00, 0x3c00_4400, 0x3dff_be00, 0x3dff_c200, 0x3e00_3e00, 0x3e00_4200, 0x3e7f_be80,
  0x3e7f_c180, 0x3e80_3e80, 0x3e80_4180, 0x3eff_bf00, 0x3eff_c100, 0x3f00_3f00, 0x3f00_4100,
  0x3f5f_bf60, 0x3f5f_bfa0, 0x3f5f_c060, 0x3f5f_c0a0, 0x3f60_3f60, 0x3f60_3fa0, 0x3f60_4060,
  0x3f60_40a0, 0x3ff9_bffa, 0x3ff9_c006, 0x3ffa_3ffa, 0x3ffa_4006, 0x3fff_4000, 0x3fff_c000,
  0x4000_4000, 0x4000_c000, 0x40ff_bf00, 0x40ff_c100, 0x4100_3f00, 0x4100_4100, 0x417f_bd80,
  0x417f_be80, 0x417f_bf80, 0x417f_c080, 0x417f_c180, 0x417f_c280, 0x4180_3d80, 0x4180_3e80,
  0x4180_3f80, 0x4180_4080, 0x4180_4180, 0x4180_4280, 0x43ff_3c00, 0x43ff_4400, 0x43ff_b400,
  0x43ff_bc00, 0x43ff_c400, 0x43ff_cc00, 0x4400_3400, 0x4400_3c00, 0x4400_4400, 0x4400_4c00,
  0x4400_bc00, 0x4400_c400, 0x44ff_bb00, 0x44ff_bd00, 0x44ff_c300, 0x44ff_c500, 0x4500_3b00,
  0x4500_3d00, 0x4500_4300, 0x4500_4500, 0x47ff_b800, 0x47ff_c800, 0x4800_3800, 0x4800_4800,
  0x49ff_b600, 0x49ff_ba00, 0x49ff_c600, 0x49ff_ca00, 0x4a00_3600, 0x4a00_3a00, 0x4a00_4600,
  0x4a00_4a00, 0x4fff_3000, 0x4fff_5000, 0x4fff_7000, 0x4fff_9000, 0x4fff_b000, 0x4fff_d000,
  0x4fff_f000, 0x5000_1000, 0x5000_3000, 0x5000_5000, 0x5000_7000, 0x5000_9000, 0x5000_b000,
  0x5000_d000, 0x527f_ad80, 0x527f_ae80, 0x527f_b180, 0x527f_b280, 0x527f_cd80, 0x527f_d280,
  0x5280_2d80, 0x5280_3280, 0x5280_4d80, 0x5280_4e80, 0x5280_5180, 0x5280_5280, 0x57ff_5800,
  0x57ff_6800, 0x57ff_9800, 0x57ff_a800, 0x57ff_d800, 0x5800_2800, 0x5800_5800, 0x5800_6800,
  0x5800_9800, 0x5800_a800, 0x5aff_5b00, 0x5aff_9b00, 0x5aff_9d00, 0x5aff_a300, 0x5aff_a500,
  0x5b00_5b00, 0x5b00_5d00, 0x5b00_6300, 0x5b00_6500, 0x5b00_a500, 0x5d7f_5d80, 0x5d7f_9d80,
  0x5d7f_9e80, 0x5d7f_a180, 0x5d7f_a280, 0x5d80_5d80, 0x5d80_5e80, 0x5d80_6180, 0x5d80_6280,
  0x5f3f_9f40, 0x5f3f_a0c0, 0x5f40_5f40, 0x5f40_60c0, 0x5fff_2000, 0x5fff_6000, 0x5fff_a000,
  0x5fff_e000, 0x6000_0000, 0x6000_2000, 0x6000_6000, 0x6000_a000, 0x6000_e000, 0x63ff_5c00,
  0x63ff_6400, 0x63ff_9c00, 0x63ff_a400, 0x6400_5c00, 0x6400_6400, 0x6400_9c00, 0x6400_a400,
  0x67ff_6800, 0x67ff_9800, 0x67ff_a800, 0x67ff_f800, 0x6800_0800, 0x6800_5800, 0x6800_6800,
  0x6800_9800, 0x6bff_5400, 0x6bff_6400, 0x6bff_6c00, 0x6bff_7400, 0x6bff_8c00, 0x6bff_9400,
  0x6bff_9c00, 0x6bff_a400, 0x6bff_ac00, 0x6bff_b400, 0x6c00_4c00, 0x6c00_5400, 0x6c00_5c00,
  0x6c00_6400, 0x6c00_6c00, 0x6c00_7400, 0x6c00_8c00, 0x6c00_9400, 0x6c00_9c00, 0x6c00_ac00,
  0x6eff_8f00, 0x6eff_9100, 0x6f00_6f00, 0x6f00_7100, 0x6f00_9100, 0x6fff_7000, 0x6fff_9000,
  0x7000_7000, 0x7000_9000, 0x71ff_6e00, 0x71ff_7200, 0x71ff_8e00, 0x71ff_9200, 0x7200_6e00,
  0x7200_7200, 0x7200_8e00, 0x7200_9200, 0x73ff_7400, 0x73ff_8c00, 0x7400_7400, 0x7400_8c00,
  0x75ff_7600, 0x75ff_7a00, 0x75ff_8600, 0x75ff_8a00, 0x7600_7600, 0x7600_7a00, 0x7600_8600,
  0x7600_8a00, 0x77ff_7800, 0x77ff_8800, 0x7800_0000, 0x7800_7800, 0x7800_8800, 0x7aff_7b00,
  0x7aff_7d00, 0x7aff_8300, 0x7aff_8500, 0x7b00_7b00, 0x7b00_7d00, 0x7b00_8300, 0x7b00_8500,
  0x7bff_7c00, 0x7bff_8400, 0x7c00_7c00, 0x7c00_8400, 0x7cff_7d00, 0x7cff_8300, 0x7d00_7d00,
  0x7d00_8300, 0x7d7f_7d80, 0x7d7f_7e80, 0x7d7f_8180, 0x7d7f_8280, 0x7d80_7d80, 0x7d80_7e80,
  0x7d80_8180, 0x7d80_8280, 0x7ddf_7de0, 0x7ddf_7e20, 0x7ddf_81e0, 0x7ddf_8220, 0x7de0_7de0,
  0x7de0_7e20, 0x7de0_81e0, 0x7de0_8220, 0x7dff_7e00, 0x7dff_8200, 0x7e00_7e00, 0x7e00_8200,
  0x7ebf_7ec0, 0x7ebf_7f40, 0x7ebf_80c0, 0x7ebf_8140, 0x7ec0_7ec0, 0x7ec0_7f40, 0x7ec0_80c0,
  0x7ec0_8140, 0x7eef_7ef0, 0x7eef_7f10, 0x7eef_80f0, 0x7eef_8110, 0x7ef0_7ef0, 0x7ef0_7f10,
  0x7ef0_80f0, 0x7ef0_8110, 0x7fff_3c00, 0x7fff_4400, 0x7fff_8000, 0x7fff_bc00, 0x7fff_c400,
  0x7fff_e000,
]
