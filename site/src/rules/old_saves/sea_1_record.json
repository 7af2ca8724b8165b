{"sea":1,"entries":[
{"who":"pip","order":{"visit":{"patch":"worm_bed"}}},
{"who":"juno","order":{"visit":{"patch":"kelp_fall"}}},
{"who":"pip","order":{"clear":"pinhole"}},
{"who":"juno","order":{"clear":"porthole"}},
{"who":"pip","order":{"visit":{"patch":"worm_bed"}}},
{"who":"juno","order":{"clear":"mousehole"}},
{"who":"pip","order":{"visit":{"patch":"snow_drift"}}},
{"who":"juno","order":"molt"},
{"who":"juno","order":{"visit":{"find":"lantern"}}},
{"who":"pip","order":{"clear":"buttonhole"}},
{"who":"juno","order":{"visit":{"patch":"worm_bed"}}},
{"who":"pip","order":{"visit":{"patch":"sunken_log"}}},
{"who":"juno","order":{"visit":{"patch":"snow_drift"}}},
{"who":"pip","order":{"clear":"keyhole"}},
{"who":"juno","order":{"visit":{"patch":"whale_bone"}}},
{"who":"pip","order":"molt"},
{"who":"pip","order":{"visit":{"patch":"worm_bed"}}},
{"who":"pip","order":"molt"},
{"who":"pip","order":{"clear":"cat_flap"}},
{"who":"juno","order":"molt"},
{"who":"juno","order":{"visit":{"find":"anchor"}}},
{"who":"pip","order":"molt"},
{"who":"pip","order":{"visit":{"patch":"sunken_log"}}},
{"who":"juno","order":{"visit":{"patch":"whale_bone"}}},
{"who":"pip","order":{"visit":{"patch":"kelp_fall"}}},
{"who":"juno","order":{"visit":{"patch":"sunken_log"}}},
{"who":"pip","order":{"visit":{"patch":"whale_bone"}}},
{"who":"juno","order":"molt"},
{"who":"juno","order":{"clear":"back_door"}},
{"who":"juno","order":{"visit":{"patch":"sunken_log"}}},
{"who":"pip","order":{"visit":{"patch":"kelp_fall"}}},
{"who":"juno","order":{"visit":{"patch":"whale_bone"}}},
{"who":"pip","order":"tend"},
{"who":"juno","order":{"visit":{"patch":"whale_bone"}}},
{"who":"pip","order":{"clear":"front_door"}},
{"who":"pip","order":"molt"},
{"who":"pip","order":{"visit":{"patch":"whale_bone"}}},
{"who":"juno","order":"tend"},
{"who":"juno","order":"tend"},
{"who":"pip","order":"tend"},
{"who":"juno","order":{"visit":{"find":"cradle"}}},
{"who":"pip","order":"tend"},
{"who":"pip","order":"tend"},
{"who":"pip","order":"tend"},
{"who":"juno","order":"molt"},
{"who":"juno","order":"rest"}
]}
