.banner { position: relative }
.banner > .stack { --gap: .6rem }
.banner .eyebrow { padding-right: 2.5rem }
.banner > :global(button) { position: absolute; top: .9rem; right: .9rem; background: #ffffff1a }
