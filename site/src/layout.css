header {
  align-items: center;
  display: flex;
  gap: 0.25rem;
  height: 3.75rem;
  margin-inline: auto;
  max-width: 84rem;
  padding-inline: 1.25rem;
}

a { color: var(--foreground); text-decoration: none }
.name { align-items: center; display: flex; font: 600 1.25rem / 1 var(--font-heading); gap: 0.6rem }
.name img { height: 2rem; width: 2rem }

nav { display: flex; margin-inline-start: auto }
nav a { font-weight: 500; padding: 0.6rem 0.75rem }
nav a:hover, nav a[aria-current] { text-decoration: underline dashed #d9633f 2px; text-underline-offset: 0.45em }

.alert { margin: 0 auto 0.75rem; max-width: calc(100% - 1.5rem); overflow-wrap: anywhere; width: fit-content }

/* On a phone the buttons are far below the top of the page, and the warning has to be seen there. */
.unstored { max-height: 40dvh; overflow-y: auto; position: sticky; top: 0; z-index: 1 }

@media (max-width: 720px) {
  header { height: 3.25rem; padding-inline: 0.75rem }
  .name { font-size: 0.9rem; gap: 0.4rem; max-width: 9.5rem }
  nav a { padding-inline: 0.5rem }
}
