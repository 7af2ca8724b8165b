{"sea":9999,"entries":[
{"who":"juno","order":{"visit":{"patch":"worm_bed"}}},
{"who":"pip","order":{"visit":{"patch":"worm_bed"}}},
{"who":"pip","order":"molt"},
{"who":"pip","order":{"clear":"keyhole"}},
{"who":"juno","order":{"visit":{"patch":"whale_bone"}}},
{"who":"pip","order":{"visit":{"patch":"whale_bone"}}},
{"who":"juno","order":{"visit":{"patch":"worm_bed"}}},
{"who":"pip","order":{"clear":"porthole"}},
{"who":"juno","order":{"visit":{"patch":"whale_bone"}}},
{"who":"pip","order":"molt"},
{"who":"pip","order":{"visit":{"patch":"whale_bone"}}},
{"who":"juno","order":{"visit":{"patch":"kelp_fall"}}},
{"who":"pip","order":"tend"},
{"who":"juno","order":{"visit":{"patch":"worm_bed"}}},
{"who":"pip","order":{"visit":{"find":"lantern"}}},
{"who":"juno","order":{"clear":"mousehole"}},
{"who":"pip","order":"molt"},
{"who":"juno","order":"molt"},
{"who":"pip","order":{"visit":{"patch":"sunken_log"}}},
{"who":"juno","order":{"clear":"pinhole"}},
{"who":"juno","order":{"visit":{"patch":"snow_drift"}}},
{"who":"juno","order":"tend"},
{"who":"pip","order":"rest"},
{"who":"juno","order":{"visit":{"patch":"worm_bed"}}},
{"who":"pip","order":{"visit":{"patch":"kelp_fall"}}},
{"who":"juno","order":"tend"},
{"who":"juno","order":"molt"},
{"who":"juno","order":{"visit":{"patch":"kelp_fall"}}},
{"who":"pip","order":{"clear":"front_door"}},
{"who":"juno","order":"tend"},
{"who":"pip","order":{"visit":{"find":"anchor"}}},
{"who":"juno","order":{"visit":{"find":"broom"}}},
{"who":"juno","order":{"visit":{"patch":"snow_drift"}}},
{"who":"pip","order":"tend"},
{"who":"pip","order":{"visit":{"patch":"whale_bone"}}},
{"who":"juno","order":{"clear":"back_door"}},
{"who":"juno","order":"rest"},
{"who":"juno","order":{"visit":{"patch":"sunken_log"}}},
{"who":"pip","order":{"visit":{"patch":"whale_bone"}}},
{"who":"juno","order":{"visit":{"patch":"whale_bone"}}},
{"who":"pip","order":"tend"},
{"who":"pip","order":"molt"},
{"who":"pip","order":{"visit":{"patch":"sunken_log"}}},
{"who":"juno","order":{"clear":"cat_flap"}},
{"who":"juno","order":"molt"},
{"who":"juno","order":"rest"},
{"who":"juno","order":"molt"},
{"who":"juno","order":"rest"}
]}
