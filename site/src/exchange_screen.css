.banner { position: relative }
.banner > .stack { --gap: .6rem }
.banner .eyebrow { padding-right: 6.5rem }
.banner > :global(button) { position: absolute; top: .9rem; right: .9rem; color: inherit; background: #ffffff1a }
