{"sea":2,"entries":[
{"who":"juno","order":{"visit":{"patch":"snow_drift"}}},
{"who":"pip","order":{"visit":{"patch":"kelp_fall"}}},
{"who":"juno","order":{"visit":{"patch":"sunken_log"}}},
{"who":"pip","order":"rest"},
{"who":"pip","order":{"clear":"pinhole"}},
{"who":"juno","order":{"clear":"porthole"}},
{"who":"juno","order":{"clear":"front_door"}},
{"who":"pip","order":{"clear":"keyhole"}},
{"who":"pip","order":{"visit":{"patch":"snow_drift"}}},
{"who":"juno","order":{"visit":{"patch":"whale_bone"}}},
{"who":"pip","order":"rest"},
{"who":"pip","order":"rest"},
{"who":"juno","order":"molt"},
{"who":"juno","order":{"clear":"cat_flap"}},
{"who":"juno","order":{"visit":{"patch":"kelp_fall"}}},
{"who":"pip","order":{"clear":"mousehole"}},
{"who":"pip","order":{"visit":{"patch":"whale_bone"}}},
{"who":"juno","order":{"visit":{"patch":"whale_bone"}}},
{"who":"pip","order":{"visit":{"find":"garden"}}},
{"who":"juno","order":{"clear":"back_door"}},
{"who":"pip","order":"molt"},
{"who":"juno","order":"rest"},
{"who":"pip","order":{"clear":"buttonhole"}},
{"who":"juno","order":{"visit":{"find":"broom"}}},
{"who":"pip","order":{"visit":{"patch":"worm_bed"}}},
{"who":"pip","order":{"visit":{"patch":"kelp_fall"}}},
{"who":"juno","order":"molt"},
{"who":"juno","order":{"visit":{"patch":"worm_bed"}}},
{"who":"pip","order":{"visit":{"patch":"whale_bone"}}},
{"who":"juno","order":"tend"},
{"who":"juno","order":"tend"},
{"who":"pip","order":"tend"},
{"who":"juno","order":"molt"},
{"who":"juno","order":{"visit":{"patch":"whale_bone"}}},
{"who":"pip","order":"rest"},
{"who":"pip","order":{"visit":{"patch":"kelp_fall"}}},
{"who":"juno","order":{"visit":{"find":"cradle"}}},
{"who":"pip","order":"rest"},
{"who":"pip","order":"molt"},
{"who":"juno","order":"rest"},
{"who":"pip","order":{"visit":{"patch":"kelp_fall"}}},
{"who":"pip","order":"tend"},
{"who":"juno","order":{"visit":{"patch":"sunken_log"}}},
{"who":"pip","order":{"visit":{"patch":"snow_drift"}}},
{"who":"juno","order":"rest"},
{"who":"pip","order":"molt"},
{"who":"juno","order":"molt"},
{"who":"juno","order":{"visit":{"patch":"sunken_log"}}},
{"who":"pip","order":{"visit":{"patch":"whale_bone"}}},
{"who":"pip","order":{"visit":{"patch":"sunken_log"}}},
{"who":"juno","order":"tend"},
{"who":"juno","order":"tend"},
{"who":"juno","order":"tend"},
{"who":"pip","order":"rest"},
{"who":"pip","order":{"visit":{"patch":"whale_bone"}}},
{"who":"pip","order":"molt"},
{"who":"pip","order":{"visit":{"patch":"whale_bone"}}}
]}
